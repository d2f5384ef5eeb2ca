// A path's text names that path and no other.

part of seed_path

pub proof fn a_path_reads_back(path: SeedPath) { claim SeedPath.read(path.text()) == some(path) }

// Two paths with one text would have the same draws.
pub proof fn different_paths_have_different_texts(one: SeedPath, other: SeedPath) {
  require one != other

  claim one.text() != other.text()

  its_parts_are_its_seed_and_names(one)
  its_parts_are_its_seed_and_names(other)  // So one text would give both the same seed and names.
}

spec fn are_parts_of(parts: [[u8]], path: SeedPath) -> Bool {
  parts.size == path.names.size + 1
    and parts[0] == decimal(path.seed)
    and every i, name in path.names { parts[i + 1].percent_decoded(false) == some(name.bytes) }
}

proof fn its_parts_are_its_seed_and_names(path: SeedPath) {
  claim are_parts_of(written(path.seed, path.names).parts('/'), path)

  splits_at_its_slashes(path.seed, path.names)
  prove every name in path.names {
    name.bytes.url_coded().percent_decoded(false) == some(name.bytes)
  } by {
    decodes_back(name.bytes)
  }
}

// An encoded name has no slash, so the only slashes are those between the parts.
proof fn splits_at_its_slashes(seed: u64, names: [Text]) {
  claim written(seed, names).parts('/')
    == [decimal(seed)] + names.map(name => name.bytes.url_coded())

  if names.last() is some(last) {
    splits_at_its_slashes(seed, names[..names.size - 1])
    url_coded_plain(last.bytes)
  }
}

proof fn decodes_back(name: [u8]) { claim name.url_coded().percent_decoded(false) == some(name) }

// Digits aren't escaped, so a number at the end of the last name is at the end of the text.
pub proof fn digits_extend_the_text(parent: SeedPath, label: Str, number: Size, name: Str) {
  require name.bytes == label.bytes + decimal(number)

  claim parent.child(name).text().bytes == parent.child(label).text().bytes + decimal(number)

  digits_are_kept(label.bytes, decimal(number))
}

proof fn digits_are_kept(label: [u8], digits: [u8]) {
  require every digit in digits { digit is '0'..='9' }

  claim (label + digits).url_coded() == label.url_coded() + digits

  if label.size > 0 {
    digits_are_kept(label[1..], digits)
  } else if digits.size > 0 {
    digits_are_kept(label, digits[1..])
  }
}

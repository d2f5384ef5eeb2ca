// A seed path names a stream. Its text is what a student hands in, and also what the stream's
// draws are derived from, so changing how it's written would change every result.

part proofs/seed_path

// A seed, and the names of the children that lead from it to a stream.
pub data SeedPath { seed: u64, names: List<Text> = [] }

pub fn SeedPath.child(self, name: Str) -> SeedPath uses nothing {
  claim result.seed == @seed and result.names == @names + [name]

  var path = self
  path.names.push(name)
  path
}

pub SeedPath is Shown, FromText {
  // Writes a path such as "2027/ann/table%202". Names are percent-encoded, so that a slash in one
  // can't make two paths alike, and so that the text is plain ASCII that survives being pasted.
  fn text(self) -> Text uses nothing {
    claim result == written(@seed, @names)

    var text = "{@seed}"
    for name in @names { text.add("/{name.percent_encode()}") }
    text
  }

  // Reads a path exactly as `text` writes it, and returns none for anything else. Otherwise a stray
  // space or line break would become part of a name, and silently lead to different draws.
  fn read(text: Str) -> SeedPath? uses nothing {
    claim every named: SeedPath {
      (result == some(named)) == (text == written(named.seed, named.names))
    }

    parts = text.split('/').list()
    prove every named: SeedPath {
      if text == written(named.seed, named.names) { are_parts_of(text.parts('/'), named) }
    } by {
      its_parts_are_its_seed_and_names(named)
    }

    var path = SeedPath { seed: try (try parts.first()).to_u64() }
    for at, part in parts[1..] {
      invariant path.names.size == at and parts[0].to_u64() == some(path.seed)
      invariant every i in 0..at {
        parts[i + 1].bytes.percent_decoded(false) == some(path.names[i].bytes)
      }

      path.names.push(try part.percent_decode())
    }

    if path.text() == text { path } else { none }
  }
}

// README.md's form of a path, for claims.
spec fn written(seed: u64, names: [Text]) -> [u8] {
  last = names.last() else return decimal(seed)
  written(seed, names[..names.size - 1]) + ['/'] + last.bytes.url_coded()
}

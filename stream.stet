// A stream's generator is keyed by the SHA-256 of its seed path's text, and by nothing else. So no
// stream depends on which others exist, or on what has been drawn from them.

import sha256 { Sha256 }
import ./generator { Bound, Generator }
import ./seed_path { SeedPath }

pub type Stream { pub readonly path: SeedPath, generator: Generator }

pub fn Stream.new(seed: u64) -> Stream uses nothing {
  claim result == Stream.at(SeedPath { seed })

  Stream.at(SeedPath { seed })
}

// Returns the stream that a path names, from its first draw.
pub fn Stream.at(path: SeedPath) -> Stream uses nothing {
  claim result.path == path

  Stream { path, generator: Generator.new(sha256.sha256(path.text())) }
}

// Returns the child of this name, from its first draw, however much has been drawn from self.
pub fn Stream.child(self, name: Str) -> Stream uses nothing {
  claim result == Stream.at(@path.child(name))

  Stream.at(@path.child(name))
}

// Draws 64 random bits.
pub fn Stream.next(edit self) -> u64 uses nothing {
  claim last Generator.next returned raw and raw == result
  claim @path == old @path

  @generator.next()
}

// Draws a number from 0 to bound - 1, each equally likely.
pub fn Stream.below(edit self, bound: Bound) -> Int uses nothing {
  claim 0 <= result < bound
  claim last Generator.below(bound: bound) returned drawn and drawn == result
  claim Generator.below.calls.size == 1  // A second try could favor some indexes.
  claim @path == old @path

  @generator.below(bound)
}

// A stream's children whose names are a label and then a number, such as `bootstrap-0` and
// `bootstrap-1`. Their paths only differ in the number, so all that comes before it is hashed once.
pub type Series { hash: Sha256 }

pub fn Series.new(parent: SeedPath, label: Str) -> Series {
  claim result.hash.has_input(parent.child(label).text())

  var hash = Sha256.new()
  hash.add(parent.child(label).text())
  Series { hash }
}

// Returns the generator of the child with this number, from its first draw.
pub fn Series.generator(self, number: Numeral) -> Generator {
  Generator.new(@hash.digest_with(number.digits))
}

// A number as it's written in a child's name, so that many series can share the writing of it.
pub type Numeral { digits: Text }

pub fn Numeral.new(number: Size) -> Numeral { Numeral { digits: "{number}" } }

pub proof fn children_depend_only_on_the_path(one: Stream, other: Stream, name: Str) {
  require one.path == other.path

  claim one.child(name) == other.child(name)
}

// A series is only a quicker way to the same draws.
pub proof fn a_series_draws_as_its_children_do(
  parent: Stream,
  label: Str,
  number: Size,
  name: Str,
) {
  require name.bytes == label.bytes + decimal(number)

  claim Series.new(parent.path, label).generator(Numeral(number)) == parent.child(name).generator

  seed_path.digits_extend_the_text(parent.path, label, number, name)
  Series.new(parent.path, label).hash
    .digest_after_matches_spec(parent.path.child(label).text(), decimal(number))
}

// A stream's generator is keyed by the SHA-256 of its seed path's text, and by nothing else. So no
// stream depends on which others exist, or on what has been drawn from them.

import sha256
import ./generator { Bound, Generator }
import ./seed_path { SeedPath }

pub type Stream { pub readonly path: SeedPath, generator: Generator }

pub fn Stream.new(seed: u64) -> Stream uses nothing {
  claim result == Stream.at(SeedPath { seed })

  Stream.at(SeedPath { seed })
}

// Returns the stream that a path names, from its first draw.
pub fn Stream.at(path: SeedPath) -> Stream uses nothing {
  claim result.path == path

  Stream { path, generator: Generator.new(sha256.sha256(path.text())) }
}

// Returns the child of this name, from its first draw, however much has been drawn from self.
pub fn Stream.child(self, name: Str) -> Stream uses nothing {
  claim result == Stream.at(@path.child(name))

  Stream.at(@path.child(name))
}

// Draws 64 random bits.
pub fn Stream.next(edit self) -> u64 uses nothing {
  claim last Generator.next returned raw and raw == result
  claim @path == old @path

  @generator.next()
}

// Draws a number from 0 to bound - 1, each equally likely.
pub fn Stream.below(edit self, bound: Bound) -> Int uses nothing {
  claim 0 <= result < bound
  claim last Generator.below(bound: bound) returned drawn and drawn == result
  claim Generator.below.calls.size == 1  // A second try could favor some indexes.
  claim @path == old @path

  @generator.below(bound)
}

pub proof fn children_depend_only_on_the_path(one: Stream, other: Stream, name: Str) {
  require one.path == other.path

  claim one.child(name) == other.child(name)
}

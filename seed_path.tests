import json { Json }

expect SeedPath { seed: 2027 }.text() == "2027"
expect "{SeedPath { seed: 2027 }.child("ann").child("table 2")}" == "2027/ann/table%202"
expect SeedPath { seed: 0, names: ["Zoë", "", "a/b%"] }.text() == "0/Zo%C3%AB//a%2Fb%25"
expect SeedPath { seed: 0, names: ["az-AZ_09.~"] }.text() == "0/az-AZ_09.~"
expect SeedPath.read("18446744073709551615") == SeedPath { seed: 0xffff_ffff_ffff_ffff }

test "a path reads back from its text" (path: SeedPath) {
  expect SeedPath.read(path.text()) == path
}

test "names that look like separators or escapes read back too" {
  names = ["", "/", "%", "%2F", "+", " ", "\n", "é"]
  path = SeedPath { seed: 1, names: [names[each(0..8)], names[each(0..8)]] }
  expect SeedPath.read(path.text()) == path
}

test "text that no path prints is refused" {
  expect SeedPath.read(each("", "ann", "/ann", "-1", "+1", "007", "18446744073709551616")) is none
}

test "a path that was damaged in copying is refused" {
  expect SeedPath.read(each("7/ann\n", "7/ann ", " 7/ann", "7/a%2", "7/a%FF", "7/Zoë")) is none
}

data Submission { path: SeedPath }
Submission is Json

test "a path is saved as its text" {
  submission = Submission { path: SeedPath { seed: 7, names: ["ann"] } }
  expect json.encode(submission) == `{"path":"7/ann"}`
  expect json.decode<Submission>(`{"path":"7/ann"}`) == submission
}

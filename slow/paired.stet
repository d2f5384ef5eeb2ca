// Runs a paired test of 20,000 pairs with the defaults, which is too long for the ordinary tests.
// To run it: stet build slow/paired.stet -o tmp/paired && tmp/paired
import codec
import resample { Stream }
import sha256

fn mean(values: [F64]) -> F64 { values.sum() / F64(values.size) }

fn digest(values: [F64]) -> Text {
  var bytes = List<u8>()
  for value in values { bytes.put_le64(value.bits()) }
  codec.hex(sha256.sha256(bytes))
}

// The p-value comes from the owner, and the digest from an earlier release. Neither may change.
const expected_p_value = 0.9978
const expected_digest = "b636ea66bd7a843b77882e9b1801689c44fc46b1feff902b92ade909456a4944"

fn main() -> u8 {
  first = List.filled_by(20_000, i => F64(i % 97))
  second = List.filled_by(20_000, i => F64(i % 97 + i % 3 - 1))
  stream = Stream.new(2027).child("sleep")

  start = Clock.monotonic()
  outcome = resample.paired_test(stream, first, second, (a, b) => mean(a) - mean(b))
  Console.print("p = {outcome.p_value} in {Clock.monotonic() - start}")

  if outcome.p_value == expected_p_value and digest(outcome.distribution) == expected_digest {
    return 0
  }

  Log.line("the p-value or the distribution has changed")
  1
}

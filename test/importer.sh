#!/bin/sh
# A program that adds the package can prove its own indexes from the package's claims. That only
# works for claims that are spelled out, so tidying one into a spec function would break it.
set -e

package=$PWD
work=$(mktemp -d)
trap 'rm -rf "$work"' EXIT
mkdir -p "$work/user/src"
cd "$work/user"
cp "$package/package.stet" .
echo 'fn main() {}' > src/main.stet
stet add "$package" stats/resample

cat > src/main.stet <<'END'
must only panic explicitly

import stats/resample { Group, Stream }

fn gap(first: [F64], second: [F64]) -> F64 { first.sum() - second.sum() }

fn main() {
  stream = Stream.new(1)
  rows = List.filled(Env.args().size + 3, 1.0)
  groups = [Group { name: "a", rows }]
  entries = rows.map(row => some(row))

  values = [
    rows[resample.bootstrap_indices(stream, rows.size, 0).values[2]],
    resample.bootstrap(stream, rows, 0).values[2],
    resample.shuffle(stream, rows, 0).values[2],
    resample.permutation_test(stream, rows, _ => 0.0).distribution[9998],
    resample.two_sample_test(stream, rows, rows, gap).distribution[9998],
    resample.within_groups_test(stream, groups, _ => 0.0).distribution[9998],
    resample.paired_test(stream, rows, rows, gap).distribution[9998],
    resample.complete_pairs_test(stream, entries, entries, gap).distribution[9998],
  ]

  Console.print("{values}")
}
END

stet prove

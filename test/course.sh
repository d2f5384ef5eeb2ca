#!/bin/sh
# Adds the package to a course's project, and checks which submissions the course's limits let build.
set -e

package=$PWD
course=$(mktemp -d)
trap 'rm -rf "$course"' EXIT
cd "$course"
mkdir src
cp "$package/package.stet" .

submit() {
  printf 'import stats/resample\n\nfn main() { Console.print("{%s}") }\n' "$1" > src/main.stet
}

builds() {
  submit "$1"
  stet build --dev -o submission
}

is_refused() {
  if builds "$1" > report 2>&1; then
    echo "this should have been refused: $1"
    exit 1
  fi
  grep -F "$2" report || { cat report; exit 1; }
}

interval_of() {
  echo "resample.bootstrap_interval(resample.Stream.new(1), [1.0, 2.0], $1).low"
}

seeded=$(interval_of 'rows => rows[0]')
entropy='resample.from_entropy().path'

submit "$seeded"
stet add "$package" stats/resample

echo "Without a grant, only seeded work builds, and a statistic can't edit its resample."
builds "$seeded"
is_refused "$entropy" 'package-not-granted'
is_refused "$(interval_of 'rows => { rows[0] = 0.0; 0.0 }')" 'error: immutable'

echo "With the grant, each run gets a new seed."
echo '  may use Random.bytes' >> package.stet
builds "$entropy"
first=$(./submission)
second=$(./submission)
[ "$first" != "$second" ]

echo "The ban in README.md holds even with the grant."
cat >> package.stet <<'END'
limits
  nobody may use stats/resample.from_entropy
  only deps/stats.resample may use Random
END
is_refused "$entropy" 'uses stats/resample.from_entropy, which nobody may use'
is_refused "$(interval_of 'rows => rows[Random.below(2)]')" 'uses Random, which only'
builds "$seeded"
[ "$(./submission)" = 1 ]

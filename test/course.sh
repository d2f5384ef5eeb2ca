#!/bin/sh
# Adds the package to a course's project, and checks which submissions the course's limits let build.
set -e

package=$PWD
work=$(mktemp -d)
trap 'rm -rf "$work"' EXIT
mkdir -p "$work/course/src"
cd "$work/course"
cp "$package/package.stet" .

program=src/main.stet
imports='import stats/resample'

# Writes a submission that prints $1. It's the whole program, unless the course has its own main.
submit() {
  if grep -qs 'submission.run' "$program"; then
    file=src/submission.stet entry='pub fn run'
  else
    file=$program entry='fn main'
  fi
  printf '%s\n\n%s() { Console.print("{%s}") }\n' "$imports" "$entry" "$1" > "$file"
}

builds() {
  submit "$1"
  stet build "$program" --dev -o submission
}

is_refused() {
  if builds "$1" > report 2>&1; then
    echo "this should have been refused: $1"
    exit 1
  fi
  grep -F "$2" report || { cat report; exit 1; }
}

edit_package() {
  sed "$1" package.stet > "$work/edited"
  mv "$work/edited" package.stet
}

interval_of() {
  echo "resample.bootstrap_interval(resample.Stream.new(1), [1.0, 2.0], $1).low"
}

seeded=$(interval_of 'rows => rows[0]')
entropy='resample.from_entropy().path'
random_key='Keys.sign(Keys.random(), "seed") is :ok(_)'

submit "$seeded"
stet add "$package" stats/resample

echo "Without a grant, only seeded work builds, and a statistic can't edit its resample."
builds "$seeded"
is_refused "$entropy" 'package-not-granted'
is_refused "$(interval_of 'rows => { rows[0] = 0.0; 0.0 }')" 'error: immutable'

echo "With the grant, each run gets a new seed."
echo '  may use Random.bytes' >> package.stet
builds "$entropy"
first=$(./submission)
second=$(./submission)
[ "$first" != "$second" ]

# The ban's lines come from README.md, so that what a course copies is what's tested.
sed -n '/^limits$/,/^```$/p' "$package/README.md" | grep '^  ' > "$work/ban"

ban_holds() {
  is_refused "$entropy" 'uses stats/resample.from_entropy, which nobody may use'
  is_refused "$(interval_of 'rows => rows[Random.below(2)]')" 'uses Random, which only'
  is_refused "$random_key" 'uses keys, which nobody may use'
  builds "$seeded"
  [ "$(./submission)" = 1 ]
}

echo "The ban holds even with the grant, as a new block."
echo limits >> package.stet
cat "$work/ban" >> package.stet
ban_holds

echo "It holds inside the block that a new tool starts with."
stet new "$work/tool" tool
cd "$work/tool"
rm src/*
submit "$seeded"
stet add "$package" stats/resample
echo '  may use Random.bytes' >> package.stet
builds "$entropy"
builds "$random_key"
grep -x 'limits src/main.stet' package.stet
edit_package "/^limits /r $work/ban"
ban_holds

echo "Without its path, that block covers a second program too."
edit_package 's/^limits .*/limits/'
ban_holds
mkdir src/second
program=src/second/main.stet
ban_holds

cd "$work/course"
program=src/main.stet
imports='import io
import stats/resample
import unix { Process }'

# Runs a command on each way to make one run differ from the next, with its name in a refusal.
each_input() {
  "$1" 'resample.Stream.new(u64(FineClock.nanos())).path' 'FineClock'
  "$1" "$(interval_of '_ => F64(Clock.now().ms())')" 'Clock'
  "$1" 'Process.pid()' 'Process'
  "$1" 'io.read("seed").size' 'files.read'
  "$1" 'Env.args().size' 'settings'
  "$1" 'Stdin.read(8) is :timed_out' 'Stdin'
}

echo "The ban alone leaves other input open."
each_input builds

is_unlisted() {
  is_refused "$1" "\`main\` accesses \`$2\`"
}

echo "Under README's main, a submission can print, and can read nothing."
sed -n '/^import \.\/submission$/,/^fn main/p' "$package/README.md" > "$program"
builds "$seeded"
[ "$(./submission)" = 1 ]
each_input is_unlisted

#!/bin/sh
# Prints how much more CPU time each call takes in the working tree than at a commit, and fails if
# an answer differs. Run it by hand from the project's top, on Linux:
#
#   slow/compare.sh COMMIT [CALL SIZE RESAMPLES]
#
# Single runs vary by 10%, so the two builds run at once on the same core, which makes a build come
# out within about 1% of itself. Each figure is the median of RUNS such runs.
#
# A loop can also be 10% slower at one of the stack's four positions in a cache line, and which one
# a program gets depends on its other code. So there's a figure for each position. If the old build
# has a slow one, that shows as a large gain.
#
# Where the code lands matters too, and this can't vary that. It moves the calls on tiny data by up
# to 15% either way, so check such a figure in a program that makes only that call.
set -e

runs=${RUNS:-5}
core=${CORE:-0}
work=$(mktemp -d)
trap 'rm -rf "$work"' EXIT

git archive --prefix=source/ "$1" | tar -x -C "$work"
shift
mkdir -p "$work/source/slow" "$work/source/test"
cp slow/workload.stet "$work/source/slow"
cp test/helpers.stet "$work/source/test"
(cd "$work/source" && stet build slow/workload.stet -o "$work/old" >&2)
stet build slow/workload.stet -o "$work/new" >&2

# Prints the new build's extra time in one run, as a percentage.
race() {
  taskset -c "$core" "$work/old" "$@" > "$work/old.out" &
  taskset -c "$core" "$work/new" "$@" > "$work/new.out"
  wait $!
  read -r old_answer old_time < "$work/old.out"
  read -r new_answer new_time < "$work/new.out"
  if [ "$old_answer" != "$new_answer" ]; then
    echo "$1 gives another answer" >&2
    exit 1
  fi

  awk "BEGIN { print 100 * ($new_time / $old_time - 1) }"
}

compare() {
  printf '%-20s %6d x %-8d' "$@"
  for position in 1 2 3 4; do
    for _ in $(seq "$runs"); do race "$@" "$position"; done > "$work/extras"
    sort -g "$work/extras" | awk '
      { extra[NR] = $1 }
      END { printf " %+6.1f%%", (extra[int((NR + 1) / 2)] + extra[int(NR / 2) + 1]) / 2 }'
  done

  echo
}

if [ $# -gt 0 ]; then
  compare "$@"
  exit
fi

for call in paired_test complete_pairs_test within_groups_test grouped_interval; do
  compare $call 1000 9999
  compare $call 20000 999
done

for call in permutation_test two_sample_test bootstrap_interval two_sample_interval \
    bootstrap bootstrap_indices shuffle; do
  compare $call 6 2000000
  compare $call 20000 4999
done

for call in grouped_bootstrap grouped_shuffle; do
  compare $call 3 500000
  compare $call 20000 99
done

// Draws resamples by README.md's recipe. Published results depend on every step of it.
//
// Writing and hashing a path costs more than a small dataset's draws do. So an analysis makes one
// resampler, which does that once, and then asks it for each replicate. The functions between a
// call and its draws are `inline`, since calling them for every small group costs a few percent.
// Before you simplify any of this, compare the speeds with slow/compare.sh.

import ./generator { Generator }
import ./resample { Group }
import ./seed_path { SeedPath }
import ./stream { Numeral, Series }

// Replicate r is drawn on the child whose name is its method's label and then r.
pub table Method | label: Str {
  bootstrap      | "bootstrap-"
  shuffle        | "permutation-"
}

// The numbered resamples of one stream, by one method.
pub type Resampler { method: Method, series: Series }

pub inline fn Resampler.new(method: Method, path: SeedPath) -> Resampler {
  Resampler { method, series: method.series_on(path) }
}

pub inline fn Resampler.draw<T: Copy>(self, rows: [T], replicate: Size) -> List<T> {
  claim result.size == rows.size

  @method.draw(@series, rows, Numeral(replicate))
}

// The numbered resamples of some groups, by one method. It keeps the groups that it was made for,
// so it can't be used with any others.
pub type GroupedResampler<T: Copy> { method: Method, groups: [Group<T>], series: List<Series> }
  where series.size == groups.size

// Each group is drawn on the child of its name, so no group depends on which others exist.
pub inline fn GroupedResampler.new(
  method: Method,
  path: SeedPath,
  groups: [Group<T>],
) -> GroupedResampler<T> {
  from groups

  claim result.method == method and identical(result.groups, groups)
  claim result.groups.size == groups.size
  claim every i in 0..groups.size { result.groups[i].rows.size == groups[i].rows.size }

  series = groups.map(group => method.series_on(path.child(group.name)))
  GroupedResampler { method, groups, series }
}

// The claims here spell out their sizes, because a program that adds this package can only use
// plain claims to show that the indexes into a pair are in range.
pub inline fn GroupedResampler.draw(self, replicate: Size) -> List<Group<T>> {
  claim result.size == @groups.size
  claim every i in 0..@groups.size { result[i].rows.size == @groups[i].rows.size }

  @method.draw_each(@series, @groups, replicate)
}

// Returns one resample of some groups. It doesn't call `GroupedResampler.draw`, whose result counts
// as borrowing the groups, since a public call could then only return rows that are Owned.
pub fn draw_groups<T: Copy>(
  method: Method,
  path: SeedPath,
  groups: [Group<T>],
  replicate: Size,
) -> List<Group<T>> {
  method.draw_each(GroupedResampler.new(method, path, groups).series, groups, replicate)
}

// Returns the rows that one bootstrap picks from a dataset of this size.
pub fn bootstrap_indices(path: SeedPath, size: Size, replicate: Size) -> List<Int> {
  claim result.size == size and every index in result { 0 <= index < size }

  pick_indices(Method.bootstrap.series_on(path), size, Numeral(replicate))
}

fn Method.series_on(self, path: SeedPath) -> Series { Series.new(path, @label) }

inline fn Method.draw_each<T: Copy>(
  self,
  series: [Series],
  groups: [Group<T>],
  replicate: Size,
) -> List<Group<T>> {
  require series.size == groups.size

  claim result.size == groups.size
  claim every i in 0..groups.size { result[i].rows.size == groups[i].rows.size }
  claim SeedPath.text never called  // This runs for every replicate, and a path can be long.

  numeral = Numeral(replicate)
  List.filled_by(groups.size, i => match self {
    :bootstrap => Group { name: groups[i].name, rows: @draw(series[i], groups[i].rows, numeral) }
    :shuffle => {
      // The arm above would give the same shuffle, but this order is faster. Copying the name gives
      // the processor work to do while it finishes the hash, which the shuffle has to wait for.
      // Without that, a paired test is 1% to 18% slower, depending on where its stack lies.
      start = series[i].generator(numeral)
      name = copy groups[i].name
      Group { name, rows: shuffle_rows(start, groups[i].rows) }
    }
  })
}

inline fn Method.draw<T: Copy>(self, series: Series, rows: [T], replicate: Numeral) -> List<T> {
  claim result.size == rows.size

  match self {
    :bootstrap => pick_indices(series, rows.size, replicate).map(index => rows[index])
    :shuffle => shuffle_rows(series.generator(replicate), rows)
  }
}

fn pick_indices(series: Series, size: Size, replicate: Numeral) -> List<Int> {
  claim result.size == size and every index in result { 0 <= index < size }

  var generator = series.generator(replicate), indices = List<Int>()
  indices.reserve(size)
  for _ in 0..size { indices.push(generator.below(size)) }
  indices
}

// This is the Fisher-Yates shuffle.
fn shuffle_rows<T: Copy>(start: Generator, rows: [T]) -> List<T> {
  claim result.size == rows.size
  claim is_permutation(result, rows)

  var generator = start, values = copy rows
  for last in reverse 1..values.size { values.swap(last, generator.below(last + 1)) }
  values
}

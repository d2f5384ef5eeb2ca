// Resampling that keeps rows within their groups. Each group is drawn on the stream's child of its
// name, so no group depends on which others exist.

part of resample

// Any text is a name, and names are compared byte for byte.
pub data Group<T> { name: Text, rows: List<T> }

// Bootstraps each group from its own rows. The result has the groups in the same order.
pub fn grouped_bootstrap<T: Copy>(
  stream: Stream,
  groups: [Group<T>],
  replicate: Size,
) -> Resample<Group<T>> fails Problem uses nothing {
  check_names(groups)
  Resample { values: bootstrap_each(stream, groups, replicate), path: stream.path, replicate }
}

// Shuffles the rows within each group. The result has the groups in the same order.
pub fn grouped_shuffle<T: Copy>(
  stream: Stream,
  groups: [Group<T>],
  replicate: Size,
) -> Resample<Group<T>> fails Problem uses nothing {
  check_names(groups)
  Resample { values: shuffle_each(stream, groups, replicate), path: stream.path, replicate }
}

fn bootstrap_each<T: Copy>(stream: Stream, groups: [Group<T>], replicate: Size) -> List<Group<T>> {
  groups.map(group => Group {
    name: group.name,
    rows: bootstrap(stream.child(group.name), group.rows, replicate).values,
  })
}

fn shuffle_each<T: Copy>(stream: Stream, groups: [Group<T>], replicate: Size) -> List<Group<T>> {
  groups.map(group => Group {
    name: group.name,
    rows: shuffle(stream.child(group.name), group.rows, replicate).values,
  })
}

// Two groups with one name would share a child, and so be drawn in step.
fn check_names<T: Copy>(groups: [Group<T>]) fails Problem {
  var seen = Set<Text>()
  for group in groups {
    if not seen.add(group.name) { fail Problem.repeated_group_name(group.name) }
  }
}

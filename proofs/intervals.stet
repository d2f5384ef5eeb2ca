// Intervals that agree about each replicate have the same lists. A law in proved.stet rests on
// this.

part of resample

internal proof fn agreeing_replicates_give_a_prefix(
  short: Interval,
  long: Interval,
  fewer: Size,
  more: Size,
) {
  require fewer <= more, short.has_replicates(fewer), long.has_replicates(more)
  require every n in 0..fewer {
    any value: F64 { short.accounts_for(n, value) and long.accounts_for(n, value) }
  }

  claim short.distribution.size <= long.distribution.size
  claim identical(long.distribution[..short.distribution.size], short.distribution[..])
  claim short.left_out.is_prefix_of(long.left_out)

  agree_up_to(short, long, fewer, more, fewer)
}

proof fn agree_up_to(short: Interval, long: Interval, fewer: Size, more: Size, end: Size) {
  require end <= fewer <= more,
    are_replicates(short.left_out, fewer),
    are_replicates(long.left_out, more)
  require every n in 0..end {
    any value: F64 { short.accounts_for(n, value) and long.accounts_for(n, value) }
  }

  spec nans = short.left_out.count(n => n < end)
  spec kept = end - nans

  claim nans == long.left_out.count(n => n < end)
  claim 0 <= kept <= min(short.distribution.size, long.distribution.size)
  claim identical(short.distribution[..kept], long.distribution[..kept])
  claim short.left_out[..nans] == long.left_out[..nans]

  if end > 0 {
    agree_up_to(short, long, fewer, more, end - 1)
    counts_one_more(short.left_out, end - 1)
    counts_one_more(long.left_out, end - 1)
  }
}

proof fn counts_one_more(rising: [Size], next: Size) {
  require every k in 1..rising.size { rising[k - 1] < rising[k] }

  spec earlier = rising.count(n => n < next)

  claim rising.count(n => n < next + 1) == earlier + Int(rising.has(next))
  claim if rising.has(next) { earlier < rising.size and rising[earlier] == next }

  if rising.size > 0 { counts_one_more(rising[..rising.size - 1], next) }
}

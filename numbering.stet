// Numbering the values in order, so that the steps between them can be counted or searched.
//
// Every positive value has a step number. A whole number also has a rank, which leaves out the
// fractions. From 2^53 on there are no fractions, so the two only differ by `rank_offset`.

part of magnitude

const plain_steps: i128 = floats_between(min_float, max_float) + 1
const steps_per_layer: i128 = floats_between(min_top, max_float) + 1
const last_step: i128 = plain_steps + max_layers * steps_per_layer - 1

const rank_offset: i128 = floats_between(min_float, max_exact) - max_exact
const last_rank: i128 = last_step - rank_offset

// A count's position among all the whole numbers that a Magnitude can hold.
type Rank = i128 where 0 <= it <= last_rank

// A positive value's position, which is 0 for the least normal float, and negative for a tiny
// value. Neighbors differ by 1, even across a layer's edge.
fn step_number(size: Magnitude) -> i128 {
  if size.is_plain() { return floats_between(min_float, size.top()) }

  lower_layers = (size.layers() - 1) * steps_per_layer
  if size.is_tiny() {
    return -1 - lower_layers - floats_between(min_reciprocal_top, size.top())
  }

  plain_steps + lower_layers + floats_between(min_top, size.top())
}

// Undoes `step_number`, for a value that isn't tiny.
fn size_at(step: i128) -> Magnitude {
  require 0 <= step <= last_step

  if step < plain_steps { return stack(0, float_after(min_float, step)) }

  stacked = step - plain_steps
  stack(Int(stacked / steps_per_layer) + 1, float_after(min_top, stacked % steps_per_layer))
}

// The rank of a value's whole part.
fn rank_of(count: Magnitude) -> Rank {
  require count.sign > 0, not count.is_tiny()

  if count.is_plain() and count.key < max_exact { return Int(count.key) }
  step_number(count) - rank_offset
}

fn count_at(rank: Rank) -> Magnitude {
  claim result >= zero and result.is_whole() and (result == zero) == (rank == 0)

  if rank < max_exact { Magnitude.from_int(Int(rank)) } else { size_at(rank + rank_offset) }
}

// Positive floats are in the same order as their bits.
fn floats_between(low: F64, high: F64) -> i128 {
  claim -(1 << 64) < result < 1 << 64

  i128(high.bits()) - i128(low.bits())
}

fn float_after(start: F64, steps: i128) -> F64 {
  require steps >= 0, steps <= floats_between(start, max_float)

  F64.from_bits(start.bits() + u64(steps))
}

// How a liquid moves between two places. It has no momentum, so it can only ever run downhill.
// Heights and depths are whole numbers of microns, so that none is lost by rounding.

pub const max_depth = 60_000

pub type Depth = i32 where 0 <= it <= max_depth

pub inline fn depth_of(microns: F32) -> Depth { i32(microns.to_int_clamped(0, max_depth)) }

// How much lower one place is than another because of the ship's tilt.
pub type Fall = i32 where -20_000 <= it <= 20_000

// A place gives a neighbor no more than one of this many shares of its liquid in a step.
pub type Shares = i32 where 4 <= it <= 256

// The liquid that stands at one place, and the height of what it stands on.
pub data Column { bed: i32 where 0 <= it <= 2 * max_depth, depth: Depth }

// Liquid that's this deep runs freely, and a thinner film clings.
pub const free_depth = 1024

// What runs from one column to another in a step, which is negative if it runs the other way.
// `contact` is the depth of the liquid that joins them.
pub inline fn exchange(
  from: Column,
  to: Column,
  fall: Fall,
  contact: Depth,
  shares: Shares,
) -> i32 {
  spec head = from.bed + from.depth + fall - (to.bed + to.depth)

  // Liquid only runs toward the lower surface, and never so far that it becomes the higher one.
  claim if head >= 0 { 0 <= 2 * result <= head } else { head <= 2 * result <= 0 }
  claim -(to.depth / shares) <= result <= from.depth / shares
  claim -((max_depth - from.depth) / shares) <= result <= (max_depth - to.depth) / shares

  // It does run, given a slope, some liquid and room for it.
  claim if contact >= free_depth and min(head, min(from.depth, max_depth - to.depth)) >= shares {
    result > 0
  }

  drop = from.bed + from.depth + fall - (to.bed + to.depth)
  wanted = drop.abs() * u32(min(contact, free_depth)) / free_depth
  most_out = min(from.depth, max_depth - to.depth)
  most_in = min(to.depth, max_depth - from.depth)
  amount = i32(min(wanted, u32(if drop >= 0 { most_out } else { most_in })) / u32(shares))
  if drop >= 0 { amount } else { -amount }
}

// Each of two neighbors works out their exchange for itself, and they always agree.
pub proof fn one_gains_what_the_other_loses(
  a: Column,
  b: Column,
  fall: Fall,
  contact: Depth,
  shares: Shares,
) {
  claim exchange(a, b, fall, contact, shares) == -exchange(b, a, -fall, contact, shares)
}

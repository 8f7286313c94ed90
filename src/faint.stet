// The rule for a faint peak. What's left of the baseline may make a faint hump, lift the noise or
// ripple, so such a peak is only picked if it's clearly a line.

import ./spectrum { Masked }

// A peak under this share of the tallest is faint.
const faint_share = 2e-4

// It has to be this narrow, to rise this many standard deviations of the noise, and to be this many
// times as high as any dip near it is deep.
const max_hertz = 40.0
const min_prominence = 16.0
const min_dip_ratio = 4.0

// It also has to be this share of the highest point near it, which a satellite isn't.
const min_share_of_neighbor = 0.01

// Points are near if they're within this many blocks, which is as far as a satellite can lie.
const block_hertz = 10.0
const neighbor_blocks = 11

// What the peaks of one smoothed row are judged against.
pub type Limits {
  faint_height: F64,
  noise: F64,
  // These two are in points.
  max_width: Size,
  block_size: Size,
  blocks: List<Extremes>,
}
  claim @block_size >= 1

// How far some points reach above zero and below it.
data Extremes { height: F64 = 0.0, depth: F64 = 0.0 }

// `tallest` and `noise` are those of the whole spectrum, when it's smoothed as the row is.
pub fn Limits.new(masked: Masked, row: [F64], tallest: F64, noise: F64) -> Limits {
  block_size = masked.points_in(block_hertz)
  var blocks = List.filled(row.size / block_size + 1, Extremes {})
  for at, value in row {
    edit block = blocks[at / block_size]
    block = block.combined(Extremes { height: value, depth: -value })
  }

  max_width = masked.points_in(max_hertz)
  Limits { faint_height: faint_share * tallest, noise, max_width, block_size, blocks }
}

// Whether a peak isn't faint, or else is clearly a line. Its summit is at `at` in the row, and is
// `rise` above the higher of its two valleys. Its width is in points.
pub fn Limits.allow(self, at: Size, height: F64, rise: F64, width: Int) -> Bool {
  if height <= @faint_height and width > @max_width { return false }

  // A peak on another's tail only counts for what it rises above that.
  own_height = min(height, rise)
  if own_height > @faint_height { return true }

  near = @extremes_near(at)
  own_height > min_prominence * @noise
    and own_height > min_dip_ratio * near.depth
    and own_height > min_share_of_neighbor * near.height
}

fn Limits.extremes_near(self, at: Size) -> Extremes {
  middle = at / @block_size
  var near = Extremes {}
  for index in max(middle - neighbor_blocks, 0)..min(middle + neighbor_blocks + 1, @blocks.size) {
    near = near.combined(@blocks[index])
  }

  near
}

fn Extremes.combined(self, other: Extremes) -> Extremes {
  Extremes { height: max(@height, other.height), depth: max(@depth, other.depth) }
}

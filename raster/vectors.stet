// Helpers for vectors of sixteen 32-bit numbers.

pub const lanes = 16

// Part of a list.
pub data Range { start: Size = 0, end: Size = 0 }

pub inline fn Range.size(self) -> Int { @end - @start }

type Lane = u8 where it < 8

// For each mask of eight lanes, the lanes whose bits are set.
const set_lanes: [[Lane; 8]; 256] = all_set_lanes()

fn all_set_lanes() -> [[Lane; 8]; 256] {
  var table = [[Lane(0); 8]; 256]
  for mask in 0..256 {
    for i, lane in List.filled_by(8, lane => lane).filter(lane => (mask >> lane) & 1 == 1) {
      table[mask][i] = u8(lane)
    }
  }

  table
}

// The lane that has a mask's `i`th set bit.
pub spec fn set_lane(mask: u16, i: Int) -> Int {
  opaque

  claim 0 <= result < lanes
  claim if 0 <= i < mask.count_ones() { has_bit(mask, result) }

  (low, high) = (u8(mask & 255), u8(mask >> 8))
  prove mask.count_ones() == low.count_ones() + high.count_ones()
  table_has_set_lanes(low, i)
  table_has_set_lanes(high, i - low.count_ones())
  if not (0 <= i < mask.count_ones()) { return 0 }
  if i < low.count_ones() { set_lanes[low][i] } else { 8 + set_lanes[high][i - low.count_ones()] }
}

proof fn table_has_set_lanes(mask: u8, i: Int) {
  claim if 0 <= i < mask.count_ones() { has_bit(mask, set_lanes[mask][i]) }
}

// Stores the lanes whose bits are set, next to each other, and anything after those.
pub inline fn keep<T: Plain>(edit to: [T], row: [T; lanes], mask: u16) {
  require to.size == lanes
  claim every i in 0..mask.count_ones() { identical(to[i], row[set_lane(mask, i)]) }

  (low_bits, high_bits) = (u8(mask & 255), u8(mask >> 8))
  var low = [row[0]; 8], high = [row[0]; 8]
  for k in 0..8 { (low[k], high[k]) = (row[k], row[8 + k]) }
  for k in 0..8 { to[k] = low[set_lanes[low_bits][k]] }
  edit after = to[low_bits.count_ones()..][..8]
  for k in 0..8 { after[k] = high[set_lanes[high_bits][k]] }
}

// The terms in which measurements.stet claims that a shelf gives back what was written. A writer's
// rows are chunks of eight codes: one for each group of a plot, and then the next plot's.
part of measurements

spec fn chunk_at(row: Int, group_count: Int, group: Int) -> Int { row * group_count + group }

spec fn code_in(rows: [Code], chunk: Int, k: Int) -> Int {
  rows.get(chunk * width + k) else missing
}

spec fn is_measured(rows: [Code], chunk: Int) -> Bool {
  any k in 0..width { code_in(rows, chunk, k) != missing }
}

// Whether `plots` has a bit for just those of the first `count` rows on which the group was
// measured.
spec fn marks_measured(plots: u64, rows: [Code], count: Int, group_count: Int, group: Int) -> Bool {
  every row in 0..64 {
    has_bit(plots, row) == (row < count and is_measured(rows, chunk_at(row, group_count, group)))
  }
}

// The positions of the bits that are set, from the lowest up.
spec fn set_bits(mask: u64) -> [Int] {
  claim result.size == mask.count_ones()
  claim every bit in 0..64 { result.has(bit) == has_bit(mask, bit) }
  decreases mask

  if mask == 0 { return [] }
  [masks.first_set_bit(mask)] + set_bits(masks.clear_first_set_bit(mask))
}

spec fn lists_chunks(strip: Strip, chunks: [Size], group_count: Int, group: Int) -> Bool {
  strip.start + set_bits(strip.plots).size <= chunks.size
    and every i, row in set_bits(strip.plots) {
      chunks[strip.start + i] == chunk_at(row, group_count, group)
    }
}

spec fn low_bytes(packed: Packed, k: Int) -> Int {
  (packed.low.get(k) else 0) + 65_536 * Int(packed.middle.get(k) else 0)
}

// The code in lane k of a shelf's place.
spec fn stored(codes: [Packed], tops: [[u8; width]], at: Int, k: Int) -> Int {
  packed = codes.get(at) else return -1
  low_bytes(packed, k)
    + if tops.get(at) is some(top) { 16_777_216 * Int(top.get(k) else 0) } else { 0 }
}

// A missing measurement has no weight, and adds nothing to a sum. Any other, even a zero, counts
// once.
spec fn weighs(sample: Sample, k: Int, code: Int) -> Bool {
  0 <= k < width
    and if code == missing {
      sample.weight[k] == 0.0 and sample.value[k] == 0.0
    } else {
      sample.weight[k] == 1.0
    }
}

spec fn shows(measured: LaneSet, sample: Sample, k: Int, code: Int) -> Bool {
  weighs(sample, k, code) and has_lane(measured, k) == (code != missing)
}

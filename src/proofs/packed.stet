// Lemmas for the proofs in packed.stet.
part of packed

proof fn values_of_part(packing: Packing, samples: [u8], count: Int, from: Int, to: Int) {
  require 0 <= from <= to <= count and to * packing.width <= samples.size

  spec part = samples[from * packing.width..to * packing.width]
  claim packing.values_in(part, part.size / packing.width)
    == packing.values_in(samples, count)[from..to]
}

proof fn moves_back(low: Int, high: Int, sum: Int, moved: [Int], values: [Int], shift: Int) {
  require not moved.is_empty() and is_total_of(low, high, sum, moved)
  require values.size == moved.size and every i in 0..values.size { values[i] == moved[i] + shift }
  claim is_total_of(low + shift, high + shift, sum + values.size * shift, values)
}

proof fn pairs_add_up(before: [i32; 16], row: [i16; 32], after: [i32; 16]) {
  require every k in 0..16 { after[k] == before[k] + row[2 * k] + row[2 * k + 1] }
  claim after.sum() == before.sum() + row.sum()

  prove every n in 0..17 { after[..n].sum() == before[..n].sum() + row[..2 * n].sum() }
}

// A row that has zeros and then some values adds up to them.
proof fn lanes_add_up(row: [i16; 32], zeros: Int, values: [Int]) {
  require zeros >= 0 and zeros + values.size == 32
  require every k in 0..32 {
    row[k] == if k < zeros { 0 } else { values[k - zeros] }
  }

  claim row.sum() == values.sum()
}

proof fn packed_in_place(
  buffer: [u8],
  from: Int,
  to: Int,
  start: Int,
  values: [i32],
  packing: Packing,
) {
  require 0 <= from <= to <= buffer.size
  require is_packed(buffer[from..to], 0, to - from, start, values, packing)
  claim is_packed(buffer[..to], from, to, start, values, packing)
}

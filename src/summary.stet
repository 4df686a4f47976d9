// The minimum, maximum and sum of some samples, and what it means for those to be exact.

// A stretch with no samples has no Summary, so a pause can't be mistaken for zeros. The bound on
// the sum holds for any real samples, and keeps those read from a damaged file from overflowing.
pub data Summary { count: Int, min: Int, max: Int, sum: i128 }
  where count >= 1, min <= max, -(i128(count) << 63) <= sum <= (i128(count) << 63)

// Claims use a list of these for everything that a channel recorded.
pub data Sample { tick: Int, value: Int }

pub spec fn Sample.is_in(self, start: Int, end: Int) -> Bool { start <= @tick < end }

// Whether `summary` is exactly that of the samples from `start` up to, but not including, `end`.
pub spec fn is_exact(summary: Summary?, samples: [Sample], start: Int, end: Int) -> Bool {
  found = summary else return every sample in samples { not sample.is_in(start, end) }
  found.count == samples.count(sample => sample.is_in(start, end))
    and found.sum == samples.sum(sample => if sample.is_in(start, end) { sample.value } else { 0 })
    and (every sample in samples {
      if sample.is_in(start, end) { found.min <= sample.value <= found.max }
    })
    and (any sample in samples { sample.is_in(start, end) and sample.value == found.min })
    and (any sample in samples { sample.is_in(start, end) and sample.value == found.max })
}

// Whether `found` is exactly the summary of these values.
pub spec fn summarizes(found: Summary, values: [Int]) -> Bool {
  found.count == values.size
    and found.sum == values.sum()
    and (every value in values { found.min <= value <= found.max })
    and values.has(found.min)
    and values.has(found.max)
}

pub fn of_sample(value: Int) -> Summary { Summary { count: 1, min: value, max: value, sum: value } }

pub fn combine(earlier: Summary?, later: Summary?) -> Summary? {
  claim every samples: List<Sample>, start: Int, middle: Int, end: Int {
    if start <= middle <= end
        and is_exact(earlier, samples, start, middle)
        and is_exact(later, samples, middle, end) {
      is_exact(result, samples, start, end)
    }
  }

  a = earlier else return later
  b = later else return a
  Summary {
    count: a.count + b.count,
    min: min(a.min, b.min),
    max: max(a.max, b.max),
    sum: a.sum + b.sum,
  }
}

expect combine(of_sample(-4), of_sample(9)) == Summary { count: 2, min: -4, max: 9, sum: 5 }
expect combine(none, none) is none

test "a pause doesn't pull the minimum or the maximum toward zero" (value: Int) {
  expect combine(none, of_sample(value)) == of_sample(value)
  expect combine(of_sample(value), none) == of_sample(value)
}

test "a sum can be larger than any sample" {
  largest = of_sample(Int.max_value())
  smallest = of_sample(Int.min_value())
  expect combine(largest, largest)?.sum == 18_446_744_073_709_551_614
  expect combine(smallest, smallest)?.sum == -18_446_744_073_709_551_616
}

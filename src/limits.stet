// The limits that a search holds samples to.
import ./summary { Sample, Summary }

// A limit that isn't given is one that no sample can pass.
pub data Limits { below: Int = Int.min_value(), above: Int = Int.max_value() } where below <= above

// Returns how far past the nearer limit a value is, which is only above 0 if it's beyond.
pub spec fn Limits.passed_by(self, value: Int) -> Int { max(value - @above, @below - value) }

// Whether the sample is beyond the limits, and on a tick from `start` up to `end`.
pub spec fn Limits.catches(self, sample: Sample, start: Int, end: Int) -> Bool {
  sample.is_in(start, end) and (sample.value > @above or sample.value < @below)
}

pub spec fn Limits.catches_none(self, samples: [Sample], start: Int, end: Int) -> Bool {
  every sample in samples { not @catches(sample, start, end) }
}

pub fn Limits.is_beyond(self, value: Int) -> Bool { value > @above or value < @below }

pub fn Limits.has_any_beyond(self, summary: Summary) -> Bool {
  summary.max > @above or summary.min < @below
}

// Returns how far a sample that's beyond is past the limit that it passes.
pub fn Limits.excess(self, value: Int) -> i128 {
  if value > @above { i128(value) - @above } else { i128(@below) - value }
}

test "a sample that's on a limit isn't beyond it" {
  limits = Limits { below: -2, above: 5 }
  expect [-3, -2, 5, 6].map(value => limits.is_beyond(value)) == [true, false, false, true]
  expect not Limits {}.is_beyond(each(Int.min_value(), Int.max_value()))
}

test "a sample can be further past a limit than any Int is from zero" {
  (least, greatest) = (Int.min_value(), Int.max_value())
  expect Limits { above: least }.excess(greatest) == 18_446_744_073_709_551_615
  expect Limits { below: greatest }.excess(least) == 18_446_744_073_709_551_615
}

fn padded(number: i128) -> Text {
  var row = [u8(' '); 57]
  put_wide(edit row, 50, number)
  expect row[50..].trim().is_empty()
  row[..50].utf8_lossy()
}

test "any number is written as it would be printed" (number: i128, narrow: Int, shift: u8) {
  expect padded(number) == "{number}".pad_start(50)
  expect padded(narrow >> (shift % 64)) == "{narrow >> (shift % 64)}".pad_start(50)
}

test "a number that's next to a power of ten is written as it would be printed" {
  number = each(-1, 1) * (10.pow(each(0..19)) + each(-1, 0, 1))
  expect padded(number) == "{number}".pad_start(50)
}

test "each group of four digits comes out right, in either half" {
  for group in 0..10_000 {
    expect padded(group * 10_000 + 9999 - group) == "{group * 10_000 + 9999 - group}".pad_start(50)
  }
}

fn time_cell(time: Time, places: Places) -> Text {
  var text = [u8(' '); 30]
  TimeCell(time, places).put(edit text, 20, places)
  text.trim().utf8_lossy()
}

expect time_cell(1_500_000_000, 3) == "1.500" and time_cell(2_000_000_000, 0) == "2"
expect time_cell(2_000_000_000, 1) == "2.0"

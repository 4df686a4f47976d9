// Cuts the work of an outline into parts, which can be done on any core.

// A table takes one pass that keeps its columns, or one that measures them and one that prints.
pub type Pass = keep | measure | print

// How far the work has got.
pub data Place { channel: Int, pass: Pass, column: Int }

// One channel's columns, from `start` up to the column `end`.
pub data Part { start: Place, end: Int }

// Returns where the next part starts.
pub fn Part.place_after(self, column_count: Int) -> Place {
  if @end < column_count { return Place { ..@start, column: @end } }
  match @start.pass {
    :keep => Place { channel: @start.channel + 1, pass: :keep, column: 0 }
    :measure => Place { channel: @start.channel, pass: :print, column: 0 }
    :print => Place { channel: @start.channel + 1, pass: :measure, column: 0 }
  }
}

// The parts that are still to do.
pub type Plan {
  pub readonly place: Place,
  pub readonly channel_count: Int,
  pub readonly column_count: Int,
  part_columns: Int,
}
  claim 0 <= @place.channel <= @channel_count and 0 <= @place.column < @column_count
  claim @part_columns >= 1

pub fn Plan.new(start: Place, channel_count: Size, column_count: Int, part_columns: Int) -> Plan {
  require start.channel == 0 and start.column == 0 and column_count >= 1 and part_columns >= 1

  Plan { place: start, channel_count, column_count, part_columns }
}

pub fn Plan.next(edit self) -> Part? {
  claim @channel_count == old @channel_count and @column_count == old @column_count
  claim (result is none) == (old @place.channel == @channel_count)

  // Each part has a column or more, and starts where the one before it ended.
  claim if result is some(part) {
    part.start == old @place
      and part.start.column < part.end <= @column_count
      and @place == part.place_after(@column_count)
  } else {
    @place == old @place
  }

  if @place.channel == @channel_count { return none }
  part = Part {
    start: @place,
    end: @place.column + min(@part_columns, @column_count - @place.column),
  }

  @place = part.place_after(@column_count)
  part
}

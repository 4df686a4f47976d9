// Compares whole commands, on generated input, with the slow model or with one plain import.
import server/scenarios { CommandResult, run_command }
import ../main { with_tool }
import ../model { Asked, Burst, Model, seconds_text }
import ./helpers { import_as, saved_files }

type Bursts = List<(Burst, Bool)> where 1 <= it.size <= 6
type HalfPeriods = Int where 0 <= it <= 9000
type ColumnCount = Int where 1 <= it <= 7

fn batches_of(bursts: Bursts) -> (Model, List<Text>) {
  var model = Model {}, batches: List<Text> = [""]
  for (burst, starts_batch) in bursts {
    if starts_batch { batches.push("") }
    batches[batches.size - 1].add(model.add(burst))
  }

  (model, batches)
}

fn import_in_batches(batches: [Text]) {
  for i, batch in batches {
    command = if i == 0 { "import" } else { "append" }
    expect run_command("{command} parts", input: batch) == CommandResult {}
  }
}

test "any batches give the model's answers, and the same files as one import" (
  bursts: Bursts,
  start: HalfPeriods,
  length: HalfPeriods,
  count: ColumnCount,
) with scenarios {
  (model, batches) = batches_of(bursts)
  instrument = bursts[0].0.instrument
  (from, width) = (start * instrument.period() / 2, (length + 1) * instrument.period() / 2)
  range = "--from {seconds_text(from)} --to {seconds_text(from + width)} -n {count}"
  expected = List.filled_by(count, i => {
    model.column(instrument, from + width * i / count, from + width * (i + 1) / count)
  })

  with_tool(() => {
    import_as("whole", batches.join(""))
    import_in_batches(batches)
    expect saved_files("parts") == saved_files("whole")
    expect run_command("verify parts").exit_code == 0

    output = run_command("outline parts -c {instrument.name} {range}").stdout
    rows = output.lines()[2..].map(row => row.words().list())
    expect rows.map(row => "{row[2]} {row[4]} {row[5]} {row[6]}") == expected
  })
}

test "any recording that's replaced has the files of a first import, and so do later appends" (
  earlier: Bursts,
  bursts: Bursts,
) with scenarios {
  (_, batches) = batches_of(bursts)
  with_tool(() => {
    import_in_batches(batches_of(earlier).1)
    for i, batch in batches.filter(batch => not batch.is_empty()) {
      command = if i == 0 { "import --replace" } else { "append" }
      expect run_command("{command} parts", input: batch) == CommandResult {}
    }

    import_as("whole", batches.join(""))
    expect saved_files("parts") == saved_files("whole")
  })
}

type Limit = Int where -3 <= it <= 3
type Periods = Int where 0 <= it <= 4
type Worst = Int where 1 <= it <= 5

test "any batches give the model's events" (
  bursts: Bursts,
  start: u8,
  length: HalfPeriods,
  limits: (Limit, Limit),
  join: Periods,
  worst: Worst?,
) with scenarios {
  (model, batches) = batches_of(bursts)
  instrument = bursts[0].0.instrument
  half = instrument.period() / 2
  asked = Asked {
    from: start * half,
    to: (start + length + 1) * half,
    below: min(limits.0, limits.1),
    above: max(limits.0, limits.1),
    join: join * instrument.period(),
    worst,
  }

  with_tool(() => {
    import_in_batches(batches)
    expect run_command("find parts -c {instrument.name} {asked.options()}")
      == CommandResult { stdout: model.listing(instrument, asked) }
  })
}

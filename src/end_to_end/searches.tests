// What `find` prints, and what it refuses.
import server/scenarios { CommandResult, run_command }
import ../main { with_tool }
import ./helpers { failure, files_in_run, import_as, no_recording, with_rig }

const knocks = """
  vib 4Hz 3 50 60 -70 70 -50 2 55 0 52
  vib @3 58 -1 4 -90 1 0
  oil 1/3Hz 20 21
  big 3Hz 0 9223372036854775807 -9223372036854775808 0

  """

fn expect_found(options: Str, expected: Str) {
  with_tool(() => {
    import_as("run", knocks)
    before = files_in_run()
    expect run_command("find run {options}") == CommandResult { stdout: expected }
    expect files_in_run() == before
  })
}

test "find lists each channel's events, and marks those that may be longer" with scenarios {
  expect_found(
    "--above 50 --below -50 -c vib -c oil",
    """
      vib at 4 Hz: 5 events in 16 samples, 8 missing
      from    to  beyond  peak    at
      0.50  1.25       3   -70  0.75
      1.75  2.00       1    55  1.75
      2.25  2.50       1    52  2.25  edge
      3.00  3.25       1    58  3.00  edge
      3.75  4.00       1   -90  3.75

      oil at 1/3 Hz: 0 events in 2 samples, 0 missing

      """,
  )
}

test "a search covers every channel by default, and any 64-bit sample" with scenarios {
  expect_found(
    "--above 100 --below -100",
    """
      vib at 4 Hz: 0 events in 16 samples, 8 missing

      oil at 1/3 Hz: 0 events in 2 samples, 0 missing

      big at 3 Hz: 1 event in 4 samples, 14 missing
             from           to  beyond                  peak           at
      0.333333333  1.000000000       2  -9223372036854775808  0.666666666

      """,
  )
}

test "a search keeps to its range, and doesn't round the time to join" with scenarios {
  expect_found(
    "--above 50 -c vib --from 0.6 --to 2 --join 0.749999999",
    """
      vib at 4 Hz: 2 events in 5 samples, 0 missing
      from    to  beyond  peak    at
      1.00  1.25       1    70  1.00  edge
      1.75  2.00       1    55  1.75  edge

      """,
  )
}

test "a range may have one sample, no ticks, or thousands that are missing" with scenarios {
  (options, counts) = each(
    ("--to 0.000000001", "1 sample, 0 missing"),
    ("--from 0.1 --to 0.2", "0 samples, 0 missing"),
    ("--from 100 --to 500", "0 samples, 1,600 missing"),
  )

  expect_found("--above 3 --below 3 -c vib {options}", "vib at 4 Hz: 0 events in {counts}\n")
}

test "samples that are near each other are joined, but never across a pause" with scenarios {
  expect_found(
    "--above 50 --below -50 -c vib --join {each("0.75", "9223372036.854775807")}",
    """
      vib at 4 Hz: 2 events in 16 samples, 2 missing
      from    to  beyond  peak    at
      0.50  2.50       5   -70  0.75  edge
      3.00  4.00       2   -90  3.75  edge

      """,
  )
}

test "a knock that's cut short within the time to join is marked" with scenarios {
  expected = """
    v at 10 Hz: 1 event in 9 samples, 0 missing
    from   to  beyond  peak   at
     0.5  0.8       2    90  0.5  edge

    """

  with_tool(() => {
    import_as("run", "v 10Hz 0 0 0 0 0 90 0 80 0\n")
    expect run_command("find run --above 50 --join 0.3") == CommandResult { stdout: expected }
  })
}

test "the edge mark looks just as far as --join does, on both sides" with scenarios {
  input = """
    vib 10Hz 0 0 0 70 0 0 0 0 0 0 55 0 0 0 0 90 0 80 0
    vib @3 0 0 60 0 0 0 0 0 65 0 0 0
    oil 1Hz 20 99 20

    """

  (options, expected) = each(
    (
      "--join 0.3",
      """
        vib at 10 Hz: 5 events in 31 samples, 11 missing
        from   to  beyond  peak   at
         0.3  0.4       1    70  0.3
         1.0  1.1       1    55  1.0
         1.5  1.8       2    90  1.5  edge
         3.2  3.3       1    60  3.2  edge
         3.8  3.9       1    65  3.8

        oil at 1 Hz: 1 event in 3 samples, 2 missing
        from  to  beyond  peak  at
           1   2       1    99   1

        """,
    ),
    (
      "-c vib --join 0.299999999",
      """
        vib at 10 Hz: 5 events in 31 samples, 11 missing
        from   to  beyond  peak   at
         0.3  0.4       1    70  0.3
         1.0  1.1       1    55  1.0
         1.5  1.8       2    90  1.5  edge
         3.2  3.3       1    60  3.2
         3.8  3.9       1    65  3.8

        """,
    ),
    (
      "-c vib --join 0.4",
      """
        vib at 10 Hz: 5 events in 31 samples, 11 missing
        from   to  beyond  peak   at
         0.3  0.4       1    70  0.3  edge
         1.0  1.1       1    55  1.0
         1.5  1.8       2    90  1.5  edge
         3.2  3.3       1    60  3.2  edge
         3.8  3.9       1    65  3.8  edge

        """,
    ),
    (
      "-c vib",
      """
        vib at 10 Hz: 6 events in 31 samples, 11 missing
        from   to  beyond  peak   at
         0.3  0.4       1    70  0.3
         1.0  1.1       1    55  1.0
         1.5  1.6       1    90  1.5
         1.7  1.8       1    80  1.7
         3.2  3.3       1    60  3.2
         3.8  3.9       1    65  3.8

        """,
    ),
    (
      "-c vib --join 0.3 --from 0.7 --to 1.4",
      """
        vib at 10 Hz: 1 event in 7 samples, 0 missing
        from   to  beyond  peak   at
         1.0  1.1       1    55  1.0

        """,
    ),
    (
      "-c vib --join 0.3 --from 0.7 --to 1.3",
      """
        vib at 10 Hz: 1 event in 6 samples, 0 missing
        from   to  beyond  peak   at
         1.0  1.1       1    55  1.0  edge

        """,
    ),
    (
      "-c vib --join 0.3 --worst 2",
      """
        vib at 10 Hz: 5 events in 31 samples, 11 missing
        from   to  beyond  peak   at
         1.5  1.8       2    90  1.5  edge
         0.3  0.4       1    70  0.3

        """,
    ),
  )

  with_tool(() => {
    import_as("run", input)
    expect run_command("find run --above 50 {options}") == CommandResult { stdout: expected }
  })
}

test "the worst events are those furthest past their limits, and the earlier in a tie"
    with scenarios {
  expect_found(
    "--above 50 --below -82 -c vib --worst 3",
    """
      vib at 4 Hz: 6 events in 16 samples, 2 missing
      from    to  beyond  peak    at
      1.00  1.25       1    70  1.00
      0.50  0.75       1    60  0.50
      3.00  3.25       1    58  3.00  edge

      """,
  )
}

test "events that aren't listed add no width or decimal places" with scenarios {
  expected = """
    a at 4 Hz: 2 events in 8 samples, 0 missing
    from  to  beyond  peak  at
       0   1       4  5000   0  edge

    """

  with_tool(() => {
    import_as("run", "a 4Hz 5000 1 1 1 0 -4000 0 0\n")
    expect run_command("find run --above 0 --below 0 --worst 1")
      == CommandResult { stdout: expected }
  })
}

test "a search that makes no sense is refused" with scenarios {
  with_rig(() => {
    expect run_command("find {each("run", "other")} --above 5 --below 6")
      == failure(1, "--below can't be greater than --above")
    expect run_command("find run --above 5 -c vibration -c oil")
      == failure(1, "there's no channel named oil")
    expect run_command("find run --above 5 --from 8")
      == failure(1, "the range from 8 to 8 s is empty")
    expect run_command("find other --above 5") == failure(1, no_recording)
    for options in [
      "-c vibration",
      "--above 9223372036854775808",
      "--below 1 --join -1",
      "--below 1 --worst 0",
    ] {
      expect run_command("find run {options}") is CommandResult { exit_code: 2, stdout: "", .. }
    }

    import_as("idle", "a 1Hz\n")
    expect run_command("find idle --above 5")
      == failure(1, "there are no samples to take a range from")
  })
}

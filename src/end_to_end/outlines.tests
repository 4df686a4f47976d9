// What `outline` prints, and what it refuses.
import server/scenarios { CommandResult, run_command }
import ../main { with_tool }
import ./helpers { failure, import_as, no_recording, with_rig }

test "an outline shows a spike, zeros and a pause for what they are" with scenarios {
  expected = """
    vibration at 4 Hz
    from    to  samples  missing  min  max  sum  -4 to 90
       0     1        4        0   -2    3    2  |##                      |
       1     2        4        0   -3   90   90  |########################|
       2     3        4        0    0    0    0  |#                       |
       3     4        0        4    -    -    -  |                        | gap
       4     5        0        4    -    -    -  |                        | gap
       5     6        2        2   -1    2    1  |##                      | part gap
       6     7        4        0   -4    4    4  |##                      |
       7     8        4        0   -2    1   -2  |##                      |

    temperature at 0.5 Hz
    from    to  samples  missing  min  max  sum  215 to 219
       0     1        1        0  215  215  215  |#                       |
       1     2        0        0    -    -    -  |                        |
       2     3        1        0  216  216  216  |     #                  |
       3     4        0        0    -    -    -  |                        |
       4     5        0        1    -    -    -  |                        | gap
       5     6        0        0    -    -    -  |                        | gap
       6     7        1        0  219  219  219  |                       #|
       7     8        0        0    -    -    -  |                        |

    """

  with_rig(() => {
    expect run_command("outline run -n 8") == CommandResult { stdout: expected }
  })
}

test "an outline can zoom in on one channel" with scenarios {
  expected = """
    vibration at 4 Hz
    from    to  samples  missing  min  max  sum  -3 to 90
    1.25  1.50        1        0   -3   -3   -3  |#                       |
    1.50  1.75        1        0   90   90   90  |                       #|

    """

  with_rig(() => {
    expect run_command("outline run -c vibration --from 1.25 --to 1.75 -n 2").stdout == expected
    expect run_command("outline run -c vibration").stdout.lines().size == 2 + 20
    expect run_command("outline run -c vibration --to 0.000000003").stdout.lines().size == 2 + 3
  })
}

test "an outline that makes no sense is refused" with scenarios {
  with_rig(() => {
    expect run_command("outline run -c oil") == failure(1, "there's no channel named oil")
    expect run_command("outline run --from 8") == failure(1, "the range from 8 to 8 s is empty")
    expect run_command("outline run --to 0.000000003 -n 4")
      == failure(1, "a column can't be narrower than a nanosecond")
    expect run_command("outline other") == failure(1, no_recording)
    expect run_command("outline run -n 0").exit_code == 2
    expect run_command("outline run --from -1").exit_code == 2

    import_as("idle", "a 1Hz\n")
    expect run_command("outline idle") == failure(1, "there are no samples to take a range from")
    expect run_command("outline idle --from 0")
      == failure(1, "there are no samples to take a range from")
    expect run_command("outline idle --from 0 --to 1 -n 1").stdout.ends_with("| gap\n")
  })
}

fn with_mixed_rates(scene: fn()) {
  input = "\u{feff}vib 4Hz 3 -2 0 0 0 0 90 1\r\noil 0.5Hz 20 24\r\nvib @3.125 -4 5 6\r\n"
    + "big 1Hz 9223372036854775807 9223372036854775807 -1\r\n"

  with_tool(() => {
    import_as("run", input)
    scene()
  })
}

test "channels share their columns, and a slow one has no gap between its samples" with scenarios {
  expected = """
    vib at 4 Hz
    from    to  samples  missing  min  max  sum  -4 to 90
     0.0   0.5        2        0   -2    3    1  |##                      |
     0.5   1.0        2        0    0    0    0  |#                       |
     1.0   1.5        2        0    0    0    0  |#                       |
     1.5   2.0        2        0    1   90   91  | #######################|
     2.0   2.5        0        2    -    -    -  |                        | gap
     2.5   3.0        0        2    -    -    -  |                        | gap
     3.0   3.5        1        1   -4   -4   -4  |#                       | part gap
     3.5   4.0        2        0    5    6   11  |  #                     |

    oil at 0.5 Hz
    from    to  samples  missing  min  max  sum  20 to 24
     0.0   0.5        1        0   20   20   20  |#                       |
     0.5   1.0        0        0    -    -    -  |                        |
     1.0   1.5        0        0    -    -    -  |                        |
     1.5   2.0        0        0    -    -    -  |                        |
     2.0   2.5        1        0   24   24   24  |                       #|
     2.5   3.0        0        0    -    -    -  |                        |
     3.0   3.5        0        0    -    -    -  |                        |
     3.5   4.0        0        0    -    -    -  |                        |

    """

  with_mixed_rates(() => {
    expect run_command("outline run -c vib -c oil -n 8") == CommandResult { stdout: expected }
  })
}

test "columns that don't divide the range evenly have their edges to a nanosecond" with scenarios {
  expected = """
    vib at 4 Hz
           from           to  samples  missing  min  max  sum  0 to 90
    1.250000000  1.583333333        2        0    0   90   90  |########################|
    1.583333333  1.916666666        1        0    1    1    1  |#                       |
    1.916666666  2.250000000        0        1    -    -    -  |                        | gap

    """

  with_mixed_rates(() => {
    expect run_command("outline run -c vib --from 1.25 --to 2.25 -n 3")
      == CommandResult { stdout: expected }
  })
}

test "a column's sum may be too large for 64 bits" with scenarios {
  expected = """
    big at 1 Hz
    from    to  samples  missing                  min                  max                   sum  -1 to 9223372036854775807
       0     2        2        0  9223372036854775807  9223372036854775807  18446744073709551614  |                       #|
       2     4        1        1                   -1                   -1                    -1  |#                       | part gap

    """

  with_mixed_rates(() => {
    expect run_command("outline run -c big --to 4 -n 2") == CommandResult { stdout: expected }
  })
}

test "a refusal says what the limit is, and leaves every channel intact" with scenarios {
  intact = """
    channel vib is intact: 11 samples at 4 Hz, from 0 to 4 s
    channel oil is intact: 2 samples at 0.5 Hz, from 0 to 4 s
    channel big is intact: 3 samples at 1 Hz, from 0 to 3 s

    """

  with_mixed_rates(() => {
    expect run_command("outline run --to 0.000000003 -n 4")
      == failure(1, "a column can't be narrower than a nanosecond")
    expect run_command("append run", input: "oil 25\nvib @2.5 7\n")
      == failure(1, "line 2: the channel has samples up to 3.75 s, and can only grow after that")
    expect run_command("append run", input: "vib 8\noil 1Hz 25\n")
      == failure(1, "line 2: channel oil runs at 0.5 Hz, and that can't change")
    expect run_command("verify run") == CommandResult { stdout: intact }
  })
}

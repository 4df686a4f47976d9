// Input that `import` and `append` accept, and input that they refuse.
import server/scenarios { CommandResult, read_file_bytes, run_command, write_file }
import ../main { with_tool }
import ./helpers {
  catalog_of_run, cut_off, failure, import_as, many, no_recording, rig, saved_files, with_rig,
}

test "files with byte-order marks can be joined and imported at once" with scenarios {
  with_tool(() => {
    joined = "\u{feff}a 1Hz 1 2 3\r\n\u{feff}a 1Hz 4 5 6\r\n"
    import_as("run", joined)
    expect run_command("verify run").stdout
      == "channel a is intact: 6 samples at 1 Hz, from 0 to 6 s\n"
  })
}

test "a bad line is named, and nothing is imported" with scenarios {
  (line, message) = each(
    ("a 1 x", "expected a sample, which is a 64-bit integer, not x"),
    ("b 1", "channel b is new, so it needs a rate such as 100Hz"),
    ("a 0.5Hz", "channel a runs at 1 Hz, and that can't change"),
    ("a @2 4", "the channel has samples up to 2 s, and can only grow after that"),
  )

  with_tool(() => {
    expect run_command("import run", input: "a 1Hz 1 2 3\n\n{line}\n")
      == failure(1, "line 3: {message}")
    expect read_file_bytes(catalog_of_run) is none
    import_as("run", "a 1Hz 1 2 3\n")
  })
}

test "a line is never swallowed by a comment or by the line before" with scenarios {
  lone_return = "line 1: lines have to end with LF or CR LF, and not with CR alone"
  (input, message) = each(
    ("# rig 4\ra 1Hz 1 2 3\r", lone_return),
    ("1 1Hz 5 6\r1 7 8\r", lone_return),
    ("t 1Hz 1 2\nt#2 1Hz 5 6 7\n", "line 2: a name can't have a #, since that starts a comment"),
  )

  with_tool(() => {
    expect run_command("import run", input: input) == failure(1, message)
  })
}

test "a word with a # is refused, and doesn't swallow the samples after it" with scenarios {
  (line, word) = each(
    ("p 1Hz 1 2 #N/A 4 5", "#N/A"),
    ("p 1Hz 1 2#3 4", "2#3"),
    ("p 1Hz 1 2# warm", "2#"),
    ("p 1Hz 1 2 ## warm", "##"),
    ("p 1Hz#2 1", "1Hz#2"),
    ("p 1Hz @9 #N/A 4", "#N/A"),
    ("p 1Hz{many(1)} #DIV/0!{many(2)} # warm", "#DIV/0!"),
  )

  with_tool(() => {
    import_as("run", "p 1Hz 12340 12350 # warm, see #4\n#N/A 1 2\np 12345 #\r\n")
    expect run_command("append run", input: "p 5\n{line}\np 6\n")
      == failure(1, "line 2: a # has to be a word by itself to start a comment, unlike \"{word}\"")
    expect run_command("verify run")
      == CommandResult { stdout: "channel p is intact: 3 samples at 1 Hz, from 0 to 3 s\n" }
  })
}

test "input that's cut off is refused, and an earlier bad line is still named" with scenarios {
  (input, message) = each(
    ("p 1Hz 12340 12350 12", "line 1: {cut_off}"),
    ("p 1Hz 12340 12350\np 12", "line 2: {cut_off}"),
    ("p 1Hz 1\r\np 2\r", "line 2: {cut_off}"),
    ("p 1Hz 1\n\n# end of the te", "line 3: {cut_off}"),
    ("p 1Hz 1\n ", "line 2: {cut_off}"),
    ("\u{feff}", "line 1: {cut_off}"),
    ("p 1Hz x\np 12", "line 1: expected a sample, which is a 64-bit integer, not x"),
  )

  with_tool(() => {
    write_file("in", input)
    expect run_command("import run", input: input) == failure(1, message)
    expect run_command("import run") == CommandResult {}  // No bytes at all are still accepted.
    expect run_command("append run in") == failure(1, message)
    expect run_command("verify run") == CommandResult {}
  })
}

test "a refused append changes nothing" with scenarios {
  with_rig(() => {
    before = saved_files("run")
    expect run_command("append run", input: "vibration{many(1)}\ntemperature @6 1\n")
      == failure(1, "line 2: the channel has samples up to 6 s, and can only grow after that")
    expect saved_files("run") == before
    expect run_command("append other", input: "a 1Hz 1\n") == failure(1, no_recording)
  })
}

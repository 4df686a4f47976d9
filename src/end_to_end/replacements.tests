// What `import --replace` leaves in the folder, and what it refuses.
import server/scenarios { CommandResult, read_file_bytes, remove_file, run_command, write_file }
import ../main { with_tool }
import ./helpers {
  Condition, already_here, catalog_of_run, cut_off, expect_first_import_of, failure, files_in_run,
  many, no_recording, with_rig_in,
}

test "--replace makes a recording or starts it again, and an append carries on" with scenarios {
  events = """
    vib at 4 Hz: 2 events in 5 samples, 2 missing
    from    to  beyond  peak    at
    0.25  0.50       1     9  0.25
    1.50  1.75       1    20  1.50  edge

    """

  with_tool(() => {
    expect run_command("import run --replace", input: "vib 2Hz 1 9 -3 4\noil 1Hz 70 71\n")
      == CommandResult {}
    write_file("fixed.txt", "vib 4Hz 1 9 -3 4\n")
    expect run_command("import run fixed.txt") == failure(1, already_here)
    expect run_command("import run fixed.txt --replace") == CommandResult {}
    expect run_command("verify run")
      == CommandResult { stdout: "channel vib is intact: 4 samples at 4 Hz, from 0 to 1 s\n" }
    expect run_command("append run", input: "vib @1.5 20\n") == CommandResult {}
    expect run_command("find run --above 5") == CommandResult { stdout: events }

    write_file(catalog_of_run, "not a catalog\n")
    write_file("run/overview.blocks", "not blocks\n")
    expect run_command("import run --replace", input: "oil 1Hz @10 7 8 9\n") == CommandResult {}
    expect run_command("verify run")
      == CommandResult { stdout: "channel oil is intact: 3 samples at 1 Hz, from 10 to 13 s\n" }
  })
}

test "a replacement leaves a first import's files and the user's own, whatever was there"
    with scenarios {
  input = "vibration 8Hz{each(" 1", many(1))}\n"
  with_rig_in(each(Condition.all), () => {
    expect run_command("import run --replace", input: input) == CommandResult {}
    expect_first_import_of(input)
  })
}

const own_hidden_files: List<Text> = [
  "run/.notes",
  "run/.notes.txt.1b6221492293e3b2.saving~",
  "run/.overview.blocks.bak",
  "run/.overview.blocks.mine.saving~",
  "run/.overview.blocks.bak.1b6221492293e3b2.saving~",
]

test "a replacement frees a hidden copy that a stopped append left, but not the user's files"
    with scenarios {
  with_rig_in(each(Condition.all), () => {
    write_file("run/.overview.blocks.1b6221492293e3b2.saving~", "the old samples")
    for path in own_hidden_files { write_file(path, "mine") }
    expect run_command("import run --replace", input: "v 4Hz 1 2 3\n") == CommandResult {}
    for path in own_hidden_files {
      expect read_file_bytes(path) == "mine".bytes
      remove_file(path)
    }

    expect_first_import_of("v 4Hz 1 2 3\n")
  })
}

test "a replacement that's refused changes no file, even of a damaged recording" with scenarios {
  with_rig_in(each(Condition.all), () => {
    before = files_in_run()
    for (input, message) in [
      ("a 1Hz{many(1)}\na x\n", "line 2: expected a sample, which is a 64-bit integer, not x"),
      ("a 1Hz{many(1)}", "line 1: {cut_off}"),
      ("vibration @9 1\n", "line 1: channel vibration is new, so it needs a rate such as 100Hz"),
    ] {
      expect run_command("import run --replace", input: input) == failure(1, message)
      expect files_in_run() == before
    }

    expect run_command("import run nothing --replace")
      == failure(2, "\"nothing\": no such file or folder")
    expect files_in_run() == before
  })
}

test "--replace refuses input that holds no samples, even if there's no recording" with scenarios {
  refusal = failure(1, "--replace needs input that holds a sample, and this has none")
  with_rig_in(each(Condition.all), () => {
    before = files_in_run()
    for input in ["", "\n \n", "# a 1Hz 1 2 3\n", "a 1Hz\nb 2Hz # 4 5\n"] {
      expect run_command("import run --replace", input: input) == refusal
      expect files_in_run() == before
      expect run_command("import new --replace", input: input) == refusal
      expect run_command("verify new") == failure(1, no_recording)
    }
  })
}

test "one sample in any channel is enough for --replace" with scenarios {
  input = "a 1Hz\nb 1Hz {each("0", "@7 0", " 0".repeat(1024))}\nc 1Hz\n"
  with_rig_in(:intact, () => {
    expect run_command("import run --replace", input: input) == CommandResult {}
    expect_first_import_of(input)
  })
}

// Changes that meet a kill, a power cut or a failing disk.
import server/scenarios {
  CommandResult, check_all_or_nothing, read_file_bytes, run_command, write_file,
}
import ../main { with_tool, with_tool_on_cores }
import ./helpers {
  Condition, already_here, catalog_of_run, check_mislaid_catalog, copy_files,
  expect_first_import_of, failure, import_as, kill_at, kill_while_waiting, last_operation,
  link_snapshot, many, ramp, rig, saved_files, state_of_run, with_pending_rig, with_rig,
  with_rig_in, with_unfinished_rig,
}

test "whatever fails, a change is made whole or not at all" with scenarios {
  set_time_limit(120s)
  (command, folder) = each(("import", "new"), ("append", "run"))
  with_rig(
    () => check_all_or_nothing(
      "{command} {folder}",
      input: "vibration 4Hz @9{many(5)}\noil 1Hz 7\n",
      reads: ["outline {folder} -n 7"],
    )
  )
}

test "whatever fails, an append to a hard-linked block file is made whole or not at all"
    with scenarios {
  set_time_limit(120s)
  with_rig(() => {
    before = read_file_bytes("run/overview.blocks") else panic("it was imported")
    link_snapshot()
    check_all_or_nothing("append run", input: "vibration @9{many(5)}\n", reads: [
      "outline run -n 7", "verify run",
    ])
    expect read_file_bytes("snapshot") == before
  })
}

test "whatever fails, an append that's shared among cores is made whole or not at all"
    with scenarios {
  set_time_limit(120s)
  with_tool_on_cores(() => {
    import_as("run", rig)
    write_file("long", "vibration @9{many(5)}\noil 1Hz{many(7)}\n")
    check_all_or_nothing("append run long", reads: ["outline run -n 7"])
  })
}

test "whatever fails, a recording is replaced whole or not at all" with scenarios {
  set_time_limit(120s)
  with_rig_in(each(Condition.intact, :bad_catalog, :no_catalog, :no_blocks, :gone), () => {
    check_all_or_nothing("import run --replace", input: "a 1Hz{many(5)}\n", reads: state_of_run)
  })
}

test "whatever fails, an import that follows a killed one is made whole or not at all"
    with scenarios {
  set_time_limit(120s)
  with_unfinished_rig(() => check_all_or_nothing("import run", input: "a 1Hz{many(5)}\n", reads: [
    "verify run",
  ]))
}

test "whatever fails, a change that follows a killed replacement is made whole or not at all"
    with scenarios {
  set_time_limit(120s)
  command = each("append run", "import run --replace")
  with_pending_rig(() => {
    check_all_or_nothing(command, input: "a 1Hz @2000{many(5)}\n", reads: state_of_run)
  })
}

test "an append that was killed is simply run again, and leaves no trace, even in another folder"
    with scenarios {
  folder = each("run", "day1")
  with_tool(() => {
    import_as("whole", ramp(1, 9000))
    import_as("run", ramp(1, 5000))
    kill_while_waiting("append run", ramp(5001, 20000))
    copy_files("run", "day1")
    expect run_command("append {folder}", input: ramp(5001, 9000)) == CommandResult {}
    expect saved_files(folder) == saved_files("whole")
  })
}

// What the user does after a replacement has been killed.
type Sequel = append | replace_again | mislay_catalog | restore_backup

test "a killed replacement leaves the old recording or the new, whatever is done next"
    with scenarios {
  set_time_limit(120s)
  (operation, sequel) = (each(1..=last_operation), each(Sequel.all))
  input = "vibration 8Hz{many(1)}\n"
  with_rig_in(:intact, () => {
    (backup, old_state) = (saved_files("run"), run_command("verify run"))
    kill_at(operation, "import run --replace", input)
    state = run_command("verify run")
    new_line = "channel vibration is intact: 1,100 samples at 8 Hz, from 0 to 137.5 s\n"
    expect state == old_state or state == CommandResult { stdout: new_line }
    expect run_command("import run", input: rig) == failure(1, already_here)

    match sequel {
      :append => {
        more = "vibration @200{many(2)}\n"
        expect run_command("append run", input: more) == CommandResult {}
        expect_first_import_of((if state == old_state { rig } else { input }) + more)
      }
      :replace_again => {
        expect run_command("import run --replace", input: "oops\n").exit_code == 1
        expect run_command("verify run") == state
        expect run_command("import run --replace", input: "a 1Hz 1\n") == CommandResult {}
        expect_first_import_of("a 1Hz 1\n")
      }
      :mislay_catalog => check_mislaid_catalog()
      :restore_backup => {
        [some(catalog), some(blocks)] = backup else panic("it was imported")
        write_file(catalog_of_run, catalog)
        write_file("run/overview.blocks", blocks)
        expect run_command("verify run") == old_state
      }
    }
  })
}

test "wherever a change was killed, a replacement leaves a first import's files" with scenarios {
  set_time_limit(120s)
  (command, condition) = each(
    ("append run", Condition.intact),
    ("import run --replace", Condition.intact),
    ("import run", Condition.gone),
  )
  operation = each(1..=last_operation)
  with_rig_in(condition, () => {
    link_snapshot()
    kill_at(operation, command, "a 1Hz{many(1)}\n")
    expect run_command("import run --replace", input: "v 4Hz 1 2 3\n") == CommandResult {}
    expect_first_import_of("v 4Hz 1 2 3\n")
  })
}

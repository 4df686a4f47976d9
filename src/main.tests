// These tests run the real main on a simulated machine.
import file_details
import io
import sim
import tasks
import server/scenarios {
  CommandResult, HostProcess, check_all_or_nothing, check_concurrent, main_host, read_file_bytes,
  remove_file, run_command, start_command, write_file,
}
import ./end_to_end/helpers {
  already_here, both_files, catalog_in, catalog_of_run, check_mislaid_catalog, copy_files, cut_off,
  expect_intact, failure, files_in_run, finish, flip_byte, import_as, kill_at, kill_while_waiting,
  last_operation, link_snapshot, many, move_files, no_recording, ramp, rig, saved_files,
  start_waiting, with_rig,
}

pub fn with_tool(scene: fn()) { scenarios.run(main, autostart: false, scene) }

test "import reads a file or standard input, and never replaces a recording" with scenarios {
  with_tool(() => {
    write_file("in", "a 1Hz 1 2 3\n")
    expect run_command("import one in") == CommandResult {}
    expect run_command("import two", input: "a 1Hz 1 2 3\n") == CommandResult {}
    expect run_command("import one", input: "b 1Hz 9\n") == failure(1, already_here)
    expect read_file_bytes("one/overview.catalog") == read_file_bytes("two/overview.catalog")
    expect run_command("import three nothing") == failure(2, "\"nothing\": no such file or folder")
  })
}

test "a catalog that's read-only isn't replaced" with scenarios {
  with_rig(() => {
    main_host().run_function(() => file_details.chmod(catalog_of_run, 0o444))
    before = files_in_run()
    expect run_command(each("append run", "import run --replace"), input: "a 1Hz{many(1)}\n")
      == failure(2, "\"run/overview.catalog\": access is denied")
    expect files_in_run() == before
  })
}

test "whatever fails, a change is made whole or not at all" with scenarios {
  set_time_limit(120s)
  (command, folder) = each(("import", "new"), ("append", "run"))
  with_rig(
    () => check_all_or_nothing(
      "{command} {folder}",
      input: "vibration 4Hz @9{many(5)}\noil 1Hz 7\n",
      reads: ["outline {folder} -n 7"],
    )
  )
}

test "whatever fails, an append to a hard-linked block file is made whole or not at all"
    with scenarios {
  set_time_limit(120s)
  with_rig(() => {
    before = read_file_bytes("run/overview.blocks") else panic("it was imported")
    link_snapshot()
    check_all_or_nothing("append run", input: "vibration @9{many(5)}\n", reads: [
      "outline run -n 7", "verify run",
    ])
    expect read_file_bytes("snapshot") == before
  })
}

// Shares even a short input among the cores, and syncs as it goes.
fn main_on_cores() -> u8 {
  main_at(Pace { piece_bytes: 180, sync_bytes: 1000, workers: 3 })
}

test "whatever fails, an append that's shared among cores is made whole or not at all"
    with scenarios {
  set_time_limit(120s)
  scenarios.run(main_on_cores, autostart: false, () => {
    import_as("run", rig)
    write_file("long", "vibration @9{many(5)}\noil 1Hz{many(7)}\n")
    check_all_or_nothing("append run long", reads: ["outline run -n 7"])
  })
}

table Concurrent | arguments: Str {
  append_one     | "append run one"
  append_two     | "append run two"
  import_one     | "import new one"
  import_two     | "import new two"
  outline        | "outline run -n 7"
  find           | "find run --above 0"
}

test "two commands at once act as if one ran after the other" with scenarios {
  (first, second) = (each(Concurrent.all), each(Concurrent.all))
  with_rig(() => {
    write_file("one", "vibration 4Hz{many(1)}\n")
    write_file("two", "vibration 4Hz{many(2)}\n")
    check_concurrent(first.arguments, second.arguments, reads: [
      "outline run -n 7", "outline new -n 7",
    ])
  })
}

// Leaves the rig's import as if it had been killed just before its last rename.
fn with_unfinished_rig(scene: fn()) {
  with_rig(() => {
    catalog = catalog_in("run")
    remove_file(catalog_of_run)
    write_file("run/overview.catalog.draft", catalog)
    expect run_command("verify run") == failure(1, no_recording)
    scene()
  })
}

test "whatever fails, an import that follows a killed one is made whole or not at all"
    with scenarios {
  set_time_limit(120s)
  with_unfinished_rig(() => check_all_or_nothing("import run", input: "a 1Hz{many(5)}\n", reads: [
    "verify run",
  ]))
}

test "a reader never takes an import that's under way for a damaged recording" with scenarios {
  folder = each("new", "run")
  input = "a 1Hz{many(5)}\n{each("", "oops\n")}"
  with_unfinished_rig(() => {
    if each(true, false) {
      check_concurrent("import {folder}", "verify {folder}", first_input: input)
    } else {
      check_concurrent("verify {folder}", "import {folder}", second_input: input)
    }
  })
}

test "--replace makes a recording or starts it again, and an append carries on" with scenarios {
  events = """
    vib at 4 Hz: 2 events in 5 samples, 2 missing
    from    to  beyond  peak    at
    0.25  0.50       1     9  0.25
    1.50  1.75       1    20  1.50  edge

    """

  with_tool(() => {
    expect run_command("import run --replace", input: "vib 2Hz 1 9 -3 4\noil 1Hz 70 71\n")
      == CommandResult {}
    write_file("fixed.txt", "vib 4Hz 1 9 -3 4\n")
    expect run_command("import run fixed.txt") == failure(1, already_here)
    expect run_command("import run fixed.txt --replace") == CommandResult {}
    expect run_command("verify run")
      == CommandResult { stdout: "channel vib is intact: 4 samples at 4 Hz, from 0 to 1 s\n" }
    expect run_command("append run", input: "vib @1.5 20\n") == CommandResult {}
    expect run_command("find run --above 5") == CommandResult { stdout: events }

    write_file(catalog_of_run, "not a catalog\n")
    write_file("run/overview.blocks", "not blocks\n")
    expect run_command("import run --replace", input: "oil 1Hz @10 7 8 9\n") == CommandResult {}
    expect run_command("verify run")
      == CommandResult { stdout: "channel oil is intact: 3 samples at 1 Hz, from 10 to 13 s\n" }
  })
}

test "only import takes --replace, and the help says so" with scenarios {
  with_rig(() => {
    for command in ["append", "outline", "find --above 0", "verify"] {
      expect run_command("{command} run --replace")
        is CommandResult { exit_code: 2, stdout: "", .. }
    }

    for command in ["--help", "import --help"] {
      expect run_command(command).stdout.contains("--replace")
    }
  })
}

// What may have become of a recording by the time that it's replaced.
type Condition = intact | bad_catalog | no_catalog | bad_block | short_blocks | no_blocks | gone

fn with_rig_in(condition: Condition, scene: fn()) {
  with_rig(() => {
    write_file("run/notes.txt", "the mount was loose\n")
    match condition {
      :intact => {}
      :bad_catalog => flip_byte(catalog_of_run, 40)
      :no_catalog => remove_file(catalog_of_run)
      :bad_block => flip_byte("run/overview.blocks", 20)
      :short_blocks => write_file("run/overview.blocks", "")
      :no_blocks => remove_file("run/overview.blocks")
      :gone => {
        remove_file(catalog_of_run)
        write_file("run/overview.blocks", "")
      }
    }

    scene()
  })
}

// Checks that the folder has just the files of a first import, and the notes.
fn expect_first_import_of(input: Str) {
  import_as("fresh", input)
  expect saved_files("run") == saved_files("fresh")
  expect read_file_bytes("run/notes.txt") == "the mount was loose\n".bytes
  expect main_host().run_function(() => io.list_names("run"))
    == ["notes.txt", "overview.blocks", "overview.catalog"]
}

test "a replacement leaves a first import's files and the user's own, whatever was there"
    with scenarios {
  input = "vibration 8Hz{each(" 1", many(1))}\n"
  with_rig_in(each(Condition.all), () => {
    expect run_command("import run --replace", input: input) == CommandResult {}
    expect_first_import_of(input)
  })
}

test "a replacement that's refused changes no file, even of a damaged recording" with scenarios {
  with_rig_in(each(Condition.all), () => {
    before = files_in_run()
    for (input, message) in [
      ("a 1Hz{many(1)}\na x\n", "line 2: expected a sample, which is a 64-bit integer, not x"),
      ("a 1Hz{many(1)}", "line 1: {cut_off}"),
      ("vibration @9 1\n", "line 1: channel vibration is new, so it needs a rate such as 100Hz"),
    ] {
      expect run_command("import run --replace", input: input) == failure(1, message)
      expect files_in_run() == before
    }

    expect run_command("import run nothing --replace")
      == failure(2, "\"nothing\": no such file or folder")
    expect files_in_run() == before
  })
}

test "--replace refuses input that holds no samples, even if there's no recording" with scenarios {
  refusal = failure(1, "--replace needs input that holds a sample, and this has none")
  with_rig_in(each(Condition.all), () => {
    before = files_in_run()
    for input in ["", "\n \n", "# a 1Hz 1 2 3\n", "a 1Hz\nb 2Hz # 4 5\n"] {
      expect run_command("import run --replace", input: input) == refusal
      expect files_in_run() == before
      expect run_command("import new --replace", input: input) == refusal
      expect run_command("verify new") == failure(1, no_recording)
    }
  })
}

test "one sample in any channel is enough for --replace" with scenarios {
  input = "a 1Hz\nb 1Hz {each("0", "@7 0", " 0".repeat(1024))}\nc 1Hz\n"
  with_rig_in(:intact, () => {
    expect run_command("import run --replace", input: input) == CommandResult {}
    expect_first_import_of(input)
  })
}

const state_of_run: List<Text> = ["verify run", "outline run -n 7"]

test "a command that runs beside a replacement meets the old recording or the new" with scenarios {
  set_time_limit(120s)
  replace = "import run one --replace"
  other = each(
    "verify run",
    "outline run -n 7",
    "find run --above 0",
    "append run two",
    "import run two",
    "import run two --replace",
  )
  with_rig_in(each(Condition.intact, :no_catalog, :no_blocks, :gone), () => {
    write_file("one", "vibration 4Hz{many(1)}\n")
    write_file("two", "vibration 4Hz{many(2)}\n")
    (first, second) = each((replace, other), (other, replace))
    check_concurrent(first, second, reads: state_of_run)
  })
}

test "whatever fails, a recording is replaced whole or not at all" with scenarios {
  set_time_limit(120s)
  with_rig_in(each(Condition.intact, :bad_catalog, :no_catalog, :no_blocks, :gone), () => {
    check_all_or_nothing("import run --replace", input: "a 1Hz{many(5)}\n", reads: state_of_run)
  })
}

// Leaves the rig as if its replacement had been killed just after it saved the pending catalog.
fn with_pending_rig(scene: fn()) {
  with_rig(() => {
    import_as("next", "a 1Hz{many(3)}\n")
    [some(catalog), some(blocks)] = saved_files("next") else panic("it was imported")
    write_file("run/overview.blocks.pending", blocks)
    write_file(catalog_of_run, catalog.replace("recording", "replacing"))
    expect run_command("verify run") == run_command("verify next")
    scene()
  })
}

test "whatever fails, a change that follows a killed replacement is made whole or not at all"
    with scenarios {
  set_time_limit(120s)
  command = each("append run", "import run --replace")
  with_pending_rig(() => {
    check_all_or_nothing(command, input: "a 1Hz @2000{many(5)}\n", reads: state_of_run)
  })
}

// What the user does after a replacement has been killed.
type Sequel = append | replace_again | mislay_catalog | restore_backup

test "a killed replacement leaves the old recording or the new, whatever is done next"
    with scenarios {
  set_time_limit(120s)
  (operation, sequel) = (each(1..=last_operation), each(Sequel.all))
  input = "vibration 8Hz{many(1)}\n"
  with_rig_in(:intact, () => {
    (backup, old_state) = (saved_files("run"), run_command("verify run"))
    kill_at(operation, "import run --replace", input)
    state = run_command("verify run")
    new_line = "channel vibration is intact: 1,100 samples at 8 Hz, from 0 to 137.5 s\n"
    expect state == old_state or state == CommandResult { stdout: new_line }
    expect run_command("import run", input: rig) == failure(1, already_here)

    match sequel {
      :append => {
        more = "vibration @200{many(2)}\n"
        expect run_command("append run", input: more) == CommandResult {}
        expect_first_import_of((if state == old_state { rig } else { input }) + more)
      }
      :replace_again => {
        expect run_command("import run --replace", input: "oops\n").exit_code == 1
        expect run_command("verify run") == state
        expect run_command("import run --replace", input: "a 1Hz 1\n") == CommandResult {}
        expect_first_import_of("a 1Hz 1\n")
      }
      :mislay_catalog => check_mislaid_catalog()
      :restore_backup => {
        [some(catalog), some(blocks)] = backup else panic("it was imported")
        write_file(catalog_of_run, catalog)
        write_file("run/overview.blocks", blocks)
        expect run_command("verify run") == old_state
      }
    }
  })
}

const own_hidden_files: List<Text> = [
  "run/.notes",
  "run/.notes.txt.1b6221492293e3b2.saving~",
  "run/.overview.blocks.bak",
  "run/.overview.blocks.mine.saving~",
  "run/.overview.blocks.bak.1b6221492293e3b2.saving~",
]

test "a replacement frees a hidden copy that a stopped append left, but not the user's files"
    with scenarios {
  with_rig_in(each(Condition.all), () => {
    write_file("run/.overview.blocks.1b6221492293e3b2.saving~", "the old samples")
    for path in own_hidden_files { write_file(path, "mine") }
    expect run_command("import run --replace", input: "v 4Hz 1 2 3\n") == CommandResult {}
    for path in own_hidden_files {
      expect read_file_bytes(path) == "mine".bytes
      remove_file(path)
    }

    expect_first_import_of("v 4Hz 1 2 3\n")
  })
}

test "wherever a change was killed, a replacement leaves a first import's files" with scenarios {
  set_time_limit(120s)
  (command, condition) = each(
    ("append run", Condition.intact),
    ("import run --replace", Condition.intact),
    ("import run", Condition.gone),
  )
  operation = each(1..=last_operation)
  with_rig_in(condition, () => {
    link_snapshot()
    kill_at(operation, command, "a 1Hz{many(1)}\n")
    expect run_command("import run --replace", input: "v 4Hz 1 2 3\n") == CommandResult {}
    expect_first_import_of("v 4Hz 1 2 3\n")
  })
}

test "a reader among several replacements always meets a whole recording" with scenarios {
  set_time_limit(120s)
  with_pending_rig(() => {
    whole = run_command("verify run")
    simulate(except: sim.FaultKind.all, () => {
      _ = tasks.map(["import run --replace", "verify run", "import run --replace"], command => {
        result = run_command(command, input: "a 1Hz{many(Sim.below(9))}\n")
        expect result == if command == "verify run" { whole } else { CommandResult {} }
      })
    })
  })
}

test "an append whose files are moved away fails, and spares what's then saved to them"
    with scenarios {
  (batch, exit_code) = each((ramp(5001, 9000), 3), (Text("v 1"), 1))
  with_tool(() => {
    import_as("run", ramp(1, 5000))
    first = start_waiting("append run")
    move_files("run", "day1")
    second = start_command("append day1")
    _ = finish(second, ramp(20001, 24000))  // It may have to wait.
    expect finish(first, batch) == exit_code
    expect second.wait_for_exit(5s) == 0
    expect_intact("day1", 9000)
  })
}

// What befalls an append that has been started, and the recording before the next one starts.
type Ending = accepted | refused | killed
type Filing = stays | files_moved | folder_renamed
data Overlap { is_fed_early: Bool, ending: Ending, filing: Filing }
type Overlaps = List<Overlap> where 2 <= it.size <= 4

test "however appends and moves overlap, a recording has just the batches that succeeded" (
  appends: Overlaps,
  ends_in_reverse: Bool,
) with scenarios {
  with_tool(() => {
    var place = 0, running = List<HostProcess>()
    import_as("day0", "v 1Hz{many(9)}\n")
    for i, append in appends {
      early = "c{i} 1Hz{if append.is_fed_early { many(i) } else { "" }}\n"
      running.push(start_waiting("append day{place}", early))
      (from, to): (Path, Path) = ("./day{place}", "./day{place + 1}")
      match append.filing {
        :stays => continue
        :files_moved => move_files(from, to)
        :folder_renamed => main_host().run_function(() => io.rename(from, to))
      }

      place += 1
    }

    for turn in 0..appends.size {
      i = if ends_in_reverse { appends.size - 1 - turn } else { turn }
      match appends[i].ending {
        :accepted => _ = finish(running[i], "c{i}{many(i)}\n")
        :refused => _ = finish(running[i], "c{i}{many(i)}\noops\n")
        :killed => running[i].signal(:kill)
      }
    }

    var expected: List<Text> = ["channel v is intact: 1,100 samples at 1 Hz, from 0 to 1100 s"]
    for i, append in appends {
      has_succeeded = running[i].wait_for_exit(5s) == 0
      was_moved = appends[i..].any(later => later.filing is :files_moved)
      expect has_succeeded == (append.ending is :accepted and not was_moved)
      count = if append.is_fed_early { 2200 } else { 1100 }
      held = "{count.with_commas()} samples at 1 Hz, from 0 to {count} s"
      if has_succeeded { expected.push("channel c{i} is intact: {held}") }
    }

    expect run_command("verify day{place}").stdout.lines().sorted().join("\n")
      == expected.sorted().join("\n")
  })
}

test "an append fails if another recording, or a backup, is copied over its own" with scenarios {
  (source, samples) = each((ramp(10001, 30000), 20000), (ramp(1, 2000), 2000))
  with_tool(() => {
    import_as("run", ramp(1, 5000))
    import_as("other", source)
    append = start_waiting("append run")
    copy_files("other", "run")
    expect finish(append, ramp(5001, 9000)) == 2
    expect_intact("run", samples)
  })
}

// What's copied into the folder. A snapshot is made while the change is under way.
type Original = longer | shorter | same_size | no_blocks | snapshot

test "whatever is copied in while a change waits, it fails and leaves the copy as it is"
    with scenarios {
  set_time_limit(120s)
  (command, original) = (each("append run", "import run --replace"), each(Original.all))
  early = each(Text(), ramp(1, 2000))
  late = each(Text("v 100Hz 1\n"), ramp(1, 3000), ramp(1, 3000) + "oops\n")

  // The change may end before the second file has been copied.
  names = each(both_files, both_files.reversed())
  copied_in_time = each(1, 2)

  // Such a copy would change no byte.
  has_blocks = names[..copied_in_time].has("overview.blocks")
  if original is :snapshot and (early.is_empty() or not has_blocks) { return }
  with_tool(() => {
    import_as("run", ramp(1, 5000))
    change = start_waiting(command)
    match original {
      :longer => import_as("other", ramp(10001, 30000))
      :shorter => import_as("other", ramp(1, 2000))
      :same_size => import_as("other", ramp(1, 5000).replace(" 9 ", " 8 "))
      :no_blocks => import_as("other", ramp(1, 100))
      :snapshot => copy_files("run", "other")
    }

    change.type_text(early)
    expect change.wait_for_exit(1s) is none
    copy_files("other", "run", names[..copied_in_time])
    expect finish(change, late) is some(1 | 2)
    copy_files("other", "run", names[copied_in_time..])
    expect saved_files("run") == saved_files("other")
  })
}

test "an append only misses a copy that comes just before one of its writes" with scenarios {
  set_time_limit(120s)

  // It writes two marks and its blocks, cuts off the mark, and renames the catalog. If the block
  // file has another link, it also renames a copy of that.
  (is_linked, writes) = each((false, 5), (true, 6))
  with_tool(() => {
    import_as("other", ramp(10001, 30000))
    var missed = 0
    for operation in 1..=last_operation {
      folder: Path = "./run{operation}"
      import_as("run{operation}", ramp(1, 5000))
      if is_linked {
        main_host().run_function(() => {
          file_details.make_hard_link("{folder}/overview.blocks", "./link{operation}")
        })
      }

      (append, copied) = sim.pause_at_file_operation(
        operation,
        1m,
        () => run_command("append run{operation}", input: ramp(5001, 9000)),
        _ => copy_files("other", folder),
      )

      if copied is none { return }  // So no operation was left out.
      found = run_command("verify run{operation}").stdout
      was_added = append.exit_code == 0 and found.contains("intact: 24,000 samples")
      if not was_added and found != run_command("verify other").stdout { missed += 1 }
      expect missed <= writes
    }

    panic("the append has more operations than were tried")
  })
}

test "after an append with the wrong catalog, or an older one, the right one has every sample"
    with scenarios {
  input = each(Text(), ramp(1, 3000), ramp(1, 3000) + "oops\n")
  with_tool(() => {
    import_as("b", ramp(1, 3))
    import_as("run", ramp(1, 2000))
    wrong = catalog_in(each("b", "run"))
    expect run_command("append run", input: ramp(2001, 5000)) == CommandResult {}
    right = catalog_in("run")

    write_file(catalog_of_run, wrong)
    _ = run_command("append run", input: input)
    write_file(catalog_of_run, right)
    expect_intact("run", 5000)
    expect run_command("append run", input: ramp(5001, 9000)).exit_code == 0
    expect_intact("run", 9000)
  })
}

type Operation = Int where 1 <= it <= last_operation

// Catalogs are numbered in the order that they were saved.
type Mishap = append(Ending) | append_killed_at(Operation) | put_back_catalog(u8) | link_blocks
type Mishaps = List<Mishap> where 3 <= it.size <= 8

test "whatever appends follow, each catalog that was ever saved still has its samples" (
  mishaps: Mishaps,
) with scenarios {
  with_tool(() => {
    // The first is another recording's, which needs no blocks.
    import_as("b", ramp(1, 3))
    import_as("run", ramp(1, 1100))
    var saved = ["b", "run"].map(name => (catalog_in(name), run_command("verify {name}")))

    for i, mishap in mishaps {
      batch = "v{many(i)}\n"
      match mishap {
        :append(:accepted) => expect run_command("append run", input: batch).exit_code == 0
        :append(:refused) =>
          expect run_command("append run", input: batch + "oops\n").exit_code == 1
        :append(:killed) => kill_while_waiting("append run", batch)
        :append_killed_at(operation) => kill_at(operation, "append run", batch)
        :put_back_catalog(number) => write_file(catalog_of_run, saved[number % saved.size].0)
        :link_blocks => link_snapshot("snapshot{i}")
      }

      saved.push_unique((catalog_in("run"), run_command("verify run")))
    }

    for (catalog, report) in saved {
      write_file(catalog_of_run, catalog)
      expect report.exit_code == 0 and run_command("verify run") == report
    }
  })
}

test "wherever a change was killed, an append with an older catalog spares what it saved"
    with scenarios {
  set_time_limit(120s)
  (command, operation) = (each("append run", "import run --replace"), each(1..=last_operation))
  with_tool(() => {
    import_as("run", ramp(1, 2000))
    older = catalog_in("run")
    kill_at(operation, command, ramp(2001, 5000))
    (right, report) = (catalog_in("run"), run_command("verify run"))

    write_file(catalog_of_run, older)
    _ = run_command("append run", input: ramp(1, 2000))
    write_file(catalog_of_run, right)
    expect report.exit_code == 0 and run_command("verify run") == report
  })
}

test "an append warns that it keeps blocks which its catalog doesn't use" with scenarios {
  notice =
    "keeping blocks that this catalog doesn't use, in case it's an older one or another recording's"
  with_tool(() => {
    import_as("b", ramp(1, 3))
    import_as("run", ramp(1, 5000))
    write_file(catalog_of_run, catalog_in("b"))
    before = files_in_run()
    expect run_command("append run") == CommandResult { stderr: "overview: {notice}\n" }
    expect files_in_run() == before
  })
}

test "an append with two recordings' catalogs swapped is refused, and changes nothing"
    with scenarios {
  with_tool(() => {
    import_as("run", ramp(1, 5000))
    import_as("other", ramp(2, each(2001, 5001)))
    write_file(catalog_of_run, catalog_in("other"))
    before = files_in_run()
    expect run_command("append run", input: ramp(1, 2000)).exit_code == 3
    expect files_in_run() == before
  })
}

test "an append that was killed is simply run again, and leaves no trace, even in another folder"
    with scenarios {
  folder = each("run", "day1")
  with_tool(() => {
    import_as("whole", ramp(1, 9000))
    import_as("run", ramp(1, 5000))
    kill_while_waiting("append run", ramp(5001, 20000))
    copy_files("run", "day1")
    expect run_command("append {folder}", input: ramp(5001, 9000)) == CommandResult {}
    expect saved_files(folder) == saved_files("whole")
  })
}

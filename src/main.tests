// These tests run the real main on a simulated machine.
import file_details
import io
import sim
import server/scenarios {
  CommandResult, HostProcess, main_host, read_file_bytes, run_command, start_command, write_file,
}
import ./end_to_end/helpers {
  already_here, both_files, catalog_in, catalog_of_run, copy_files, expect_intact, failure,
  files_in_run, finish, import_as, kill_at, kill_while_waiting, last_operation, link_snapshot, many,
  move_files, ramp, saved_files, start_waiting, with_rig,
}

pub fn with_tool(scene: fn()) { scenarios.run(main, autostart: false, scene) }

// Shares even a short input among the cores, and syncs as it goes.
pub fn with_tool_on_cores(scene: fn()) { scenarios.run(main_on_cores, autostart: false, scene) }

fn main_on_cores() -> u8 {
  main_at(Pace { piece_bytes: 180, sync_bytes: 1000, workers: 3 })
}

test "import reads a file or standard input, and never replaces a recording" with scenarios {
  with_tool(() => {
    write_file("in", "a 1Hz 1 2 3\n")
    expect run_command("import one in") == CommandResult {}
    expect run_command("import two", input: "a 1Hz 1 2 3\n") == CommandResult {}
    expect run_command("import one", input: "b 1Hz 9\n") == failure(1, already_here)
    expect read_file_bytes("one/overview.catalog") == read_file_bytes("two/overview.catalog")
    expect run_command("import three nothing") == failure(2, "\"nothing\": no such file or folder")
  })
}

test "a catalog that's read-only isn't replaced" with scenarios {
  with_rig(() => {
    main_host().run_function(() => file_details.chmod(catalog_of_run, 0o444))
    before = files_in_run()
    expect run_command(each("append run", "import run --replace"), input: "a 1Hz{many(1)}\n")
      == failure(2, "\"run/overview.catalog\": access is denied")
    expect files_in_run() == before
  })
}

test "only import takes --replace, and the help says so" with scenarios {
  with_rig(() => {
    for command in ["append", "outline", "find --above 0", "verify"] {
      expect run_command("{command} run --replace")
        is CommandResult { exit_code: 2, stdout: "", .. }
    }

    for command in ["--help", "import --help"] {
      expect run_command(command).stdout.contains("--replace")
    }
  })
}

test "an append whose files are moved away fails, and spares what's then saved to them"
    with scenarios {
  (batch, exit_code) = each((ramp(5001, 9000), 3), (Text("v 1"), 1))
  with_tool(() => {
    import_as("run", ramp(1, 5000))
    first = start_waiting("append run")
    move_files("run", "day1")
    second = start_command("append day1")
    _ = finish(second, ramp(20001, 24000))  // It may have to wait.
    expect finish(first, batch) == exit_code
    expect second.wait_for_exit(5s) == 0
    expect_intact("day1", 9000)
  })
}

// What befalls an append that has been started, and the recording before the next one starts.
type Ending = accepted | refused | killed
type Filing = stays | files_moved | folder_renamed
data Overlap { is_fed_early: Bool, ending: Ending, filing: Filing }
type Overlaps = List<Overlap> where 2 <= it.size <= 4

test "however appends and moves overlap, a recording has just the batches that succeeded" (
  appends: Overlaps,
  ends_in_reverse: Bool,
) with scenarios {
  with_tool(() => {
    var place = 0, running = List<HostProcess>()
    import_as("day0", "v 1Hz{many(9)}\n")
    for i, append in appends {
      early = "c{i} 1Hz{if append.is_fed_early { many(i) } else { "" }}\n"
      running.push(start_waiting("append day{place}", early))
      (from, to): (Path, Path) = ("./day{place}", "./day{place + 1}")
      match append.filing {
        :stays => continue
        :files_moved => move_files(from, to)
        :folder_renamed => main_host().run_function(() => io.rename(from, to))
      }

      place += 1
    }

    for turn in 0..appends.size {
      i = if ends_in_reverse { appends.size - 1 - turn } else { turn }
      match appends[i].ending {
        :accepted => _ = finish(running[i], "c{i}{many(i)}\n")
        :refused => _ = finish(running[i], "c{i}{many(i)}\noops\n")
        :killed => running[i].signal(:kill)
      }
    }

    var expected: List<Text> = ["channel v is intact: 1,100 samples at 1 Hz, from 0 to 1100 s"]
    for i, append in appends {
      has_succeeded = running[i].wait_for_exit(5s) == 0
      was_moved = appends[i..].any(later => later.filing is :files_moved)
      expect has_succeeded == (append.ending is :accepted and not was_moved)
      count = if append.is_fed_early { 2200 } else { 1100 }
      held = "{count.with_commas()} samples at 1 Hz, from 0 to {count} s"
      if has_succeeded { expected.push("channel c{i} is intact: {held}") }
    }

    expect run_command("verify day{place}").stdout.lines().sorted().join("\n")
      == expected.sorted().join("\n")
  })
}

test "an append fails if another recording, or a backup, is copied over its own" with scenarios {
  (source, samples) = each((ramp(10001, 30000), 20000), (ramp(1, 2000), 2000))
  with_tool(() => {
    import_as("run", ramp(1, 5000))
    import_as("other", source)
    append = start_waiting("append run")
    copy_files("other", "run")
    expect finish(append, ramp(5001, 9000)) == 2
    expect_intact("run", samples)
  })
}

// What's copied into the folder. A snapshot is made while the change is under way.
type Original = longer | shorter | same_size | no_blocks | snapshot

test "whatever is copied in while a change waits, it fails and leaves the copy as it is"
    with scenarios {
  set_time_limit(120s)
  (command, original) = (each("append run", "import run --replace"), each(Original.all))
  early = each(Text(), ramp(1, 2000))
  late = each(Text("v 100Hz 1\n"), ramp(1, 3000), ramp(1, 3000) + "oops\n")

  // The change may end before the second file has been copied.
  names = each(both_files, both_files.reversed())
  copied_in_time = each(1, 2)

  // Such a copy would change no byte.
  has_blocks = names[..copied_in_time].has("overview.blocks")
  if original is :snapshot and (early.is_empty() or not has_blocks) { return }
  with_tool(() => {
    import_as("run", ramp(1, 5000))
    change = start_waiting(command)
    match original {
      :longer => import_as("other", ramp(10001, 30000))
      :shorter => import_as("other", ramp(1, 2000))
      :same_size => import_as("other", ramp(1, 5000).replace(" 9 ", " 8 "))
      :no_blocks => import_as("other", ramp(1, 100))
      :snapshot => copy_files("run", "other")
    }

    change.type_text(early)
    expect change.wait_for_exit(1s) is none
    copy_files("other", "run", names[..copied_in_time])
    expect finish(change, late) is some(1 | 2)
    copy_files("other", "run", names[copied_in_time..])
    expect saved_files("run") == saved_files("other")
  })
}

test "an append only misses a copy that comes just before one of its writes" with scenarios {
  set_time_limit(120s)

  // It writes two marks and its blocks, cuts off the mark, and renames the catalog. If the block
  // file has another link, it also renames a copy of that.
  (is_linked, writes) = each((false, 5), (true, 6))
  with_tool(() => {
    import_as("other", ramp(10001, 30000))
    var missed = 0
    for operation in 1..=last_operation {
      folder: Path = "./run{operation}"
      import_as("run{operation}", ramp(1, 5000))
      if is_linked {
        main_host().run_function(() => {
          file_details.make_hard_link("{folder}/overview.blocks", "./link{operation}")
        })
      }

      (append, copied) = sim.pause_at_file_operation(
        operation,
        1m,
        () => run_command("append run{operation}", input: ramp(5001, 9000)),
        _ => copy_files("other", folder),
      )

      if copied is none { return }  // So no operation was left out.
      found = run_command("verify run{operation}").stdout
      was_added = append.exit_code == 0 and found.contains("intact: 24,000 samples")
      if not was_added and found != run_command("verify other").stdout { missed += 1 }
      expect missed <= writes
    }

    panic("the append has more operations than were tried")
  })
}

test "after an append with the wrong catalog, or an older one, the right one has every sample"
    with scenarios {
  input = each(Text(), ramp(1, 3000), ramp(1, 3000) + "oops\n")
  with_tool(() => {
    import_as("b", ramp(1, 3))
    import_as("run", ramp(1, 2000))
    wrong = catalog_in(each("b", "run"))
    expect run_command("append run", input: ramp(2001, 5000)) == CommandResult {}
    right = catalog_in("run")

    write_file(catalog_of_run, wrong)
    _ = run_command("append run", input: input)
    write_file(catalog_of_run, right)
    expect_intact("run", 5000)
    expect run_command("append run", input: ramp(5001, 9000)).exit_code == 0
    expect_intact("run", 9000)
  })
}

type Operation = Int where 1 <= it <= last_operation

// Catalogs are numbered in the order that they were saved.
type Mishap = append(Ending) | append_killed_at(Operation) | put_back_catalog(u8) | link_blocks
type Mishaps = List<Mishap> where 3 <= it.size <= 8

test "whatever appends follow, each catalog that was ever saved still has its samples" (
  mishaps: Mishaps,
) with scenarios {
  with_tool(() => {
    // The first is another recording's, which needs no blocks.
    import_as("b", ramp(1, 3))
    import_as("run", ramp(1, 1100))
    var saved = ["b", "run"].map(name => (catalog_in(name), run_command("verify {name}")))

    for i, mishap in mishaps {
      batch = "v{many(i)}\n"
      match mishap {
        :append(:accepted) => expect run_command("append run", input: batch).exit_code == 0
        :append(:refused) =>
          expect run_command("append run", input: batch + "oops\n").exit_code == 1
        :append(:killed) => kill_while_waiting("append run", batch)
        :append_killed_at(operation) => kill_at(operation, "append run", batch)
        :put_back_catalog(number) => write_file(catalog_of_run, saved[number % saved.size].0)
        :link_blocks => link_snapshot("snapshot{i}")
      }

      saved.push_unique((catalog_in("run"), run_command("verify run")))
    }

    for (catalog, report) in saved {
      write_file(catalog_of_run, catalog)
      expect report.exit_code == 0 and run_command("verify run") == report
    }
  })
}

test "wherever a change was killed, an append with an older catalog spares what it saved"
    with scenarios {
  set_time_limit(120s)
  (command, operation) = (each("append run", "import run --replace"), each(1..=last_operation))
  with_tool(() => {
    import_as("run", ramp(1, 2000))
    older = catalog_in("run")
    kill_at(operation, command, ramp(2001, 5000))
    (right, report) = (catalog_in("run"), run_command("verify run"))

    write_file(catalog_of_run, older)
    _ = run_command("append run", input: ramp(1, 2000))
    write_file(catalog_of_run, right)
    expect report.exit_code == 0 and run_command("verify run") == report
  })
}

test "an append warns that it keeps blocks which its catalog doesn't use" with scenarios {
  notice =
    "keeping blocks that this catalog doesn't use, in case it's an older one or another recording's"
  with_tool(() => {
    import_as("b", ramp(1, 3))
    import_as("run", ramp(1, 5000))
    write_file(catalog_of_run, catalog_in("b"))
    before = files_in_run()
    expect run_command("append run") == CommandResult { stderr: "overview: {notice}\n" }
    expect files_in_run() == before
  })
}

test "an append with two recordings' catalogs swapped is refused, and changes nothing"
    with scenarios {
  with_tool(() => {
    import_as("run", ramp(1, 5000))
    import_as("other", ramp(2, each(2001, 5001)))
    write_file(catalog_of_run, catalog_in("other"))
    before = files_in_run()
    expect run_command("append run", input: ramp(1, 2000)).exit_code == 3
    expect files_in_run() == before
  })
}

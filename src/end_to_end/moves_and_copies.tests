// Changes whose files are moved away or copied over while they run.
import file_details
import io
import sim
import server/scenarios { HostProcess, main_host, run_command, start_command }
import ../main { with_tool }
import ./helpers {
  Ending, both_files, copy_files, expect_intact, finish, import_as, last_operation, many,
  move_files, ramp, saved_files, start_waiting,
}

test "an append whose files are moved away fails, and spares what's then saved to them"
    with scenarios {
  (batch, exit_code) = each((ramp(5001, 9000), 3), (Text("v 1"), 1))
  with_tool(() => {
    import_as("run", ramp(1, 5000))
    first = start_waiting("append run")
    move_files("run", "day1")
    second = start_command("append day1")
    _ = finish(second, ramp(20001, 24000))  // It may have to wait.
    expect finish(first, batch) == exit_code
    expect second.wait_for_exit(5s) == 0
    expect_intact("day1", 9000)
  })
}

// What befalls the recording after an append has been started, and before the next one starts.
type Filing = stays | files_moved | folder_renamed
data Overlap { is_fed_early: Bool, ending: Ending, filing: Filing }
type Overlaps = List<Overlap> where 2 <= it.size <= 4

test "however appends and moves overlap, a recording has just the batches that succeeded" (
  appends: Overlaps,
  ends_in_reverse: Bool,
) with scenarios {
  with_tool(() => {
    var place = 0, running = List<HostProcess>()
    import_as("day0", "v 1Hz{many(9)}\n")
    for i, append in appends {
      early = "c{i} 1Hz{if append.is_fed_early { many(i) } else { "" }}\n"
      running.push(start_waiting("append day{place}", early))
      (from, to): (Path, Path) = ("./day{place}", "./day{place + 1}")
      match append.filing {
        :stays => continue
        :files_moved => move_files(from, to)
        :folder_renamed => main_host().run_function(() => io.rename(from, to))
      }

      place += 1
    }

    for turn in 0..appends.size {
      i = if ends_in_reverse { appends.size - 1 - turn } else { turn }
      match appends[i].ending {
        :accepted => _ = finish(running[i], "c{i}{many(i)}\n")
        :refused => _ = finish(running[i], "c{i}{many(i)}\noops\n")
        :killed => running[i].signal(:kill)
      }
    }

    var expected: List<Text> = ["channel v is intact: 1,100 samples at 1 Hz, from 0 to 1100 s"]
    for i, append in appends {
      has_succeeded = running[i].wait_for_exit(5s) == 0
      was_moved = appends[i..].any(later => later.filing is :files_moved)
      expect has_succeeded == (append.ending is :accepted and not was_moved)
      count = if append.is_fed_early { 2200 } else { 1100 }
      held = "{count.with_commas()} samples at 1 Hz, from 0 to {count} s"
      if has_succeeded { expected.push("channel c{i} is intact: {held}") }
    }

    expect run_command("verify day{place}").stdout.lines().sorted().join("\n")
      == expected.sorted().join("\n")
  })
}

test "an append fails if another recording, or a backup, is copied over its own" with scenarios {
  (source, samples) = each((ramp(10001, 30000), 20000), (ramp(1, 2000), 2000))
  with_tool(() => {
    import_as("run", ramp(1, 5000))
    import_as("other", source)
    append = start_waiting("append run")
    copy_files("other", "run")
    expect finish(append, ramp(5001, 9000)) == 2
    expect_intact("run", samples)
  })
}

// What's copied into the folder. A snapshot is made while the change is under way.
type Original = longer | shorter | same_size | no_blocks | snapshot

test "whatever is copied in while a change waits, it fails and leaves the copy as it is"
    with scenarios {
  set_time_limit(120s)
  (command, original) = (each("append run", "import run --replace"), each(Original.all))
  early = each(Text(), ramp(1, 2000))
  late = each(Text("v 100Hz 1\n"), ramp(1, 3000), ramp(1, 3000) + "oops\n")

  // The change may end before the second file has been copied.
  names = each(both_files, both_files.reversed())
  copied_in_time = each(1, 2)

  // Such a copy would change no byte.
  has_blocks = names[..copied_in_time].has("overview.blocks")
  if original is :snapshot and (early.is_empty() or not has_blocks) { return }
  with_tool(() => {
    import_as("run", ramp(1, 5000))
    change = start_waiting(command)
    match original {
      :longer => import_as("other", ramp(10001, 30000))
      :shorter => import_as("other", ramp(1, 2000))
      :same_size => import_as("other", ramp(1, 5000).replace(" 9 ", " 8 "))
      :no_blocks => import_as("other", ramp(1, 100))
      :snapshot => copy_files("run", "other")
    }

    change.type_text(early)
    expect change.wait_for_exit(1s) is none
    copy_files("other", "run", names[..copied_in_time])
    expect finish(change, late) is some(1 | 2)
    copy_files("other", "run", names[copied_in_time..])
    expect saved_files("run") == saved_files("other")
  })
}

test "an append only misses a copy that comes just before one of its writes" with scenarios {
  set_time_limit(120s)

  // It writes two marks and its blocks, cuts off the mark, and renames the catalog. If the block
  // file has another link, it also renames a copy of that.
  (is_linked, writes) = each((false, 5), (true, 6))
  with_tool(() => {
    import_as("other", ramp(10001, 30000))
    var missed = 0
    for operation in 1..=last_operation {
      folder: Path = "./run{operation}"
      import_as("run{operation}", ramp(1, 5000))
      if is_linked {
        main_host().run_function(() => {
          file_details.make_hard_link("{folder}/overview.blocks", "./link{operation}")
        })
      }

      (append, copied) = sim.pause_at_file_operation(
        operation,
        1m,
        () => run_command("append run{operation}", input: ramp(5001, 9000)),
        _ => copy_files("other", folder),
      )

      if copied is none { return }  // So no operation was left out.
      found = run_command("verify run{operation}").stdout
      was_added = append.exit_code == 0 and found.contains("intact: 24,000 samples")
      if not was_added and found != run_command("verify other").stdout { missed += 1 }
      expect missed <= writes
    }

    panic("the append has more operations than were tried")
  })
}

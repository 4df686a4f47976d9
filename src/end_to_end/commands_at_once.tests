// Commands that run on one recording at the same time.
import sim
import tasks
import server/scenarios { CommandResult, check_concurrent, run_command, write_file }
import ./helpers {
  Condition, many, state_of_run, with_pending_rig, with_rig, with_rig_in, with_unfinished_rig,
}

table Concurrent | arguments: Str {
  append_one     | "append run one"
  append_two     | "append run two"
  import_one     | "import new one"
  import_two     | "import new two"
  outline        | "outline run -n 7"
  find           | "find run --above 0"
}

test "two commands at once act as if one ran after the other" with scenarios {
  (first, second) = (each(Concurrent.all), each(Concurrent.all))
  with_rig(() => {
    write_file("one", "vibration 4Hz{many(1)}\n")
    write_file("two", "vibration 4Hz{many(2)}\n")
    check_concurrent(first.arguments, second.arguments, reads: [
      "outline run -n 7", "outline new -n 7",
    ])
  })
}

test "a reader never takes an import that's under way for a damaged recording" with scenarios {
  folder = each("new", "run")
  input = "a 1Hz{many(5)}\n{each("", "oops\n")}"
  with_unfinished_rig(() => {
    if each(true, false) {
      check_concurrent("import {folder}", "verify {folder}", first_input: input)
    } else {
      check_concurrent("verify {folder}", "import {folder}", second_input: input)
    }
  })
}

test "a command that runs beside a replacement meets the old recording or the new" with scenarios {
  set_time_limit(120s)
  replace = "import run one --replace"
  other = each(
    "verify run",
    "outline run -n 7",
    "find run --above 0",
    "append run two",
    "import run two",
    "import run two --replace",
  )
  with_rig_in(each(Condition.intact, :no_catalog, :no_blocks, :gone), () => {
    write_file("one", "vibration 4Hz{many(1)}\n")
    write_file("two", "vibration 4Hz{many(2)}\n")
    (first, second) = each((replace, other), (other, replace))
    check_concurrent(first, second, reads: state_of_run)
  })
}

test "a reader among several replacements always meets a whole recording" with scenarios {
  set_time_limit(120s)
  with_pending_rig(() => {
    whole = run_command("verify run")
    simulate(except: sim.FaultKind.all, () => {
      _ = tasks.map(["import run --replace", "verify run", "import run --replace"], command => {
        result = run_command(command, input: "a 1Hz{many(Sim.below(9))}\n")
        expect result == if command == "verify run" { whole } else { CommandResult {} }
      })
    })
  })
}

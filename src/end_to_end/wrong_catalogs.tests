// Appends that find an older catalog, or another recording's, beside the blocks.
import server/scenarios { CommandResult, run_command, write_file }
import ../main { with_tool }
import ./helpers {
  Ending, catalog_in, catalog_of_run, expect_intact, files_in_run, import_as, kill_at,
  kill_while_waiting, last_operation, link_snapshot, many, ramp,
}

test "an append warns that it keeps blocks which its catalog doesn't use" with scenarios {
  notice =
    "keeping blocks that this catalog doesn't use, in case it's an older one or another recording's"
  with_tool(() => {
    import_as("b", ramp(1, 3))
    import_as("run", ramp(1, 5000))
    write_file(catalog_of_run, catalog_in("b"))
    before = files_in_run()
    expect run_command("append run") == CommandResult { stderr: "overview: {notice}\n" }
    expect files_in_run() == before
  })
}

test "an append with two recordings' catalogs swapped is refused, and changes nothing"
    with scenarios {
  with_tool(() => {
    import_as("run", ramp(1, 5000))
    import_as("other", ramp(2, each(2001, 5001)))
    write_file(catalog_of_run, catalog_in("other"))
    before = files_in_run()
    expect run_command("append run", input: ramp(1, 2000)).exit_code == 3
    expect files_in_run() == before
  })
}

test "after an append with the wrong catalog, or an older one, the right one has every sample"
    with scenarios {
  input = each(Text(), ramp(1, 3000), ramp(1, 3000) + "oops\n")
  with_tool(() => {
    import_as("b", ramp(1, 3))
    import_as("run", ramp(1, 2000))
    wrong = catalog_in(each("b", "run"))
    expect run_command("append run", input: ramp(2001, 5000)) == CommandResult {}
    right = catalog_in("run")

    write_file(catalog_of_run, wrong)
    _ = run_command("append run", input: input)
    write_file(catalog_of_run, right)
    expect_intact("run", 5000)
    expect run_command("append run", input: ramp(5001, 9000)).exit_code == 0
    expect_intact("run", 9000)
  })
}

type Operation = Int where 1 <= it <= last_operation

// Catalogs are numbered in the order that they were saved.
type Mishap = append(Ending) | append_killed_at(Operation) | put_back_catalog(u8) | link_blocks
type Mishaps = List<Mishap> where 3 <= it.size <= 8

test "whatever appends follow, each catalog that was ever saved still has its samples" (
  mishaps: Mishaps,
) with scenarios {
  with_tool(() => {
    // The first is another recording's, which needs no blocks.
    import_as("b", ramp(1, 3))
    import_as("run", ramp(1, 1100))
    var saved = ["b", "run"].map(name => (catalog_in(name), run_command("verify {name}")))

    for i, mishap in mishaps {
      batch = "v{many(i)}\n"
      match mishap {
        :append(:accepted) => expect run_command("append run", input: batch).exit_code == 0
        :append(:refused) =>
          expect run_command("append run", input: batch + "oops\n").exit_code == 1
        :append(:killed) => kill_while_waiting("append run", batch)
        :append_killed_at(operation) => kill_at(operation, "append run", batch)
        :put_back_catalog(number) => write_file(catalog_of_run, saved[number % saved.size].0)
        :link_blocks => link_snapshot("snapshot{i}")
      }

      saved.push_unique((catalog_in("run"), run_command("verify run")))
    }

    for (catalog, report) in saved {
      write_file(catalog_of_run, catalog)
      expect report.exit_code == 0 and run_command("verify run") == report
    }
  })
}

test "wherever a change was killed, an append with an older catalog spares what it saved"
    with scenarios {
  set_time_limit(120s)
  (command, operation) = (each("append run", "import run --replace"), each(1..=last_operation))
  with_tool(() => {
    import_as("run", ramp(1, 2000))
    older = catalog_in("run")
    kill_at(operation, command, ramp(2001, 5000))
    (right, report) = (catalog_in("run"), run_command("verify run"))

    write_file(catalog_of_run, older)
    _ = run_command("append run", input: ramp(1, 2000))
    write_file(catalog_of_run, right)
    expect report.exit_code == 0 and run_command("verify run") == report
  })
}

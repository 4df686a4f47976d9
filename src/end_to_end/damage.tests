// What `verify` finds, and what each command does with files that are damaged, lost or read-only.
import file_details
import server/scenarios {
  CommandResult, main_host, read_file_bytes, remove_file, run_command, write_file,
}
import ../main { with_tool }
import ./helpers {
  catalog_in, catalog_of_run, check_mislaid_catalog, copy_files, failure, files_in_run, flip_byte,
  import_as, kill_at, last_operation, many, no_recording, with_rig,
}

const intact_temperature = "channel temperature is intact: 3 samples at 0.5 Hz, from 0 to 8 s\n"

test "verify passes an intact recording" with scenarios {
  vibration = "channel vibration is intact: 22 samples at 4 Hz, from 0 to 8 s\n"
  with_rig(() => {
    expect run_command("verify run") == CommandResult { stdout: vibration + intact_temperature }
  })
}

test "verify passes a channel that has no samples yet" with scenarios {
  with_tool(() => {
    import_as("run", "a 1Hz\n")
    expect run_command("verify run")
      == CommandResult { stdout: "channel a is intact: 0 samples at 1 Hz\n" }
  })
}

test "verify says where the damage is, and an outline that needs it is refused" with scenarios {
  message = "channel vibration is damaged in layer 1, from 0 to 3 s: its block fails its checksum"
  with_rig(() => {
    whole = run_command("outline run -n 2")
    flip_byte("run/overview.blocks", 20)
    expect run_command("verify run") == CommandResult {
      exit_code: 3,
      stdout: "{message}\n{intact_temperature}",
      stderr: "overview: damaged blocks: 1\n",
    }

    expect run_command("outline run -n 8") == failure(3, message)
    expect run_command("outline run -n 2") == whole  // No edge falls inside that block.
  })
}

test "a search that needs a damaged block prints only the channels before it" with scenarios {
  message = "channel vibration is damaged in layer 1, from 0 to 3 s: its block fails its checksum"
  with_rig(() => {
    quiet = run_command("find run --above 90")
    first = run_command("find run --above 89 -c temperature")
    flip_byte("run/overview.blocks", 20)
    expect run_command("find run --above 89 -c temperature -c vibration -c temperature")
      == CommandResult { ..failure(3, message), stdout: first.stdout }
    expect run_command("find run --above 90") == quiet  // Nothing in that block is beyond this.
  })
}

test "every command refuses a damaged catalog" with scenarios {
  with_rig(() => {
    flip_byte(catalog_of_run, 40)
    command = each("verify", "outline", "find --above 0", "append")
    expect run_command("{command} run") == failure(3, "the catalog is damaged")
  })
}

test "every command refuses a recording that has lost its block file" with scenarios {
  with_rig(() => {
    remove_file("run/overview.blocks")
    command = each("verify", "outline", "find --above 0", "append")
    expect run_command("{command} run") == failure(3, "the block file is missing")
    expect read_file_bytes("run/overview.blocks") is none
  })
}

test "append doesn't build on a block file that was cut short" with scenarios {
  with_rig(() => {
    write_file("run/overview.blocks", "")
    expect run_command("append run", input: "vibration 1\n")
      == failure(3, "the block file has been cut short")
  })
}

test "a catalog that's read-only isn't replaced" with scenarios {
  with_rig(() => {
    main_host().run_function(() => file_details.chmod(catalog_of_run, 0o444))
    before = files_in_run()
    expect run_command(each("append run", "import run --replace"), input: "a 1Hz{many(1)}\n")
      == failure(2, "\"run/overview.catalog\": access is denied")
    expect files_in_run() == before
  })
}

test "every command refuses a recording whose catalog is mislaid, until it's put back"
    with scenarios {
  with_rig(check_mislaid_catalog)
}

// How a recording comes to be in a folder, and its input. The copies are much like the import's.
table Arrival    | input: Str {
  imported       | "a 1Hz 1 2\na @5 3\n"
  copy_same_size | "a 1Hz 2 1\na @5 3\n"
  copy_longer    | "a 1Hz 1 2\na @5 3\na @9 4\n"
}

test "whatever an earlier import left in its folder, a recording outlives a mislaid catalog"
    with scenarios {
  (operation, arrival) = (each(1..=last_operation), each(Arrival.all))
  with_tool(() => {
    kill_at(operation, "import run", Arrival.imported.input)
    match arrival {
      :imported => if read_file_bytes(catalog_of_run) is none {
        expect run_command("verify run") == failure(1, no_recording)
        import_as("run", arrival.input)
      }
      :copy_same_size | :copy_longer => {
        import_as("other", arrival.input)
        copy_files("other", "run")
      }
    }

    check_mislaid_catalog()
  })
}

test "a refused import leaves a recording that's all in its mislaid catalog alone" with scenarios {
  with_tool(() => {
    import_as("run", "a 1Hz 1 2 3\n")
    catalog = catalog_in("run")
    remove_file(catalog_of_run)
    before = files_in_run()
    expect run_command("import run", input: "a 1Hz{many(1)}\noops\n").exit_code == 1
    expect files_in_run() == before
    expect run_command("{each("append", "outline", "verify")} run") == failure(1, no_recording)

    write_file(catalog_of_run, catalog)
    expect run_command("verify run").exit_code == 0
  })
}

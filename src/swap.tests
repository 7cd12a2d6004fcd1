import file_details
import sim
import server/scenarios { kill, main_host, read_file, run_command, write_file }
import ./main

// A program that changes "old" to "new", perhaps with a receipt, or only recovers and counts those.
fn program() -> u8 {
  {
    root = io.Folder.open_to_edit("site")
    if Env.args().is_empty() {
      replace_if_unchanged(root, "a.conf", "old", "new")
    } else if Env.args()[0] == "receipt" {
      replace_if_unchanged(root, "a.conf", "old", "new", Moment.epoch())
    } else {
      recover(root)
      Console.print("{receipts(root).size}")
    }
  } catch _ {
    return 1
  }

  0
}

fn with_file(scene: fn()) {
  scenarios.run(program, autostart: false, files: [("site/a.conf", "old")], scene)
}

const most_operations = 70

test "the file is replaced, and keeps its permissions" with scenarios {
  with_file(() => {
    can_swap = each(true, false)
    main_host().edit_disk(disk => { disk.supports_swaps = can_swap })
    main_host().run_function(() => file_details.chmod("site/a.conf", 0o640))
    expect run_command("").exit_code == 0
    expect read_file("site/a.conf") == "new"
    expect main_host().run_function(() => file_details.metadata("site/a.conf", true)?.mode) == 0o640
    expect main_host().run_function(() => io.list_names("site/.lapse")).is_empty()
  })
}

test "a save at any moment is kept, even one of the same size" with scenarios {
  with_file(() => {
    theirs = each("theirs", "odd", "older", "")
    operation = each(1..=most_operations)
    (_, saved) = sim.pause_at_file_operation(
      operation,
      1m,
      () => run_command(""),
      _ => write_file("site/a.conf", theirs),
    )
    if operation == most_operations { expect saved is none }
    expect read_file("site/a.conf") == if saved is none { "new" } else { theirs }
  })
}

test "a save at any moment is kept, whatever fails as well" with scenarios {
  set_time_limit(300s)
  with_file(() => {
    operation = each(1..=most_operations)
    (_, saved) = simulate(
      () => sim.pause_at_file_operation(
        operation,
        1m,
        () => run_command(""),
        _ => write_file("site/a.conf", "odd"),
      )
    )
    expect run_command("recover").exit_code == 0
    if saved is not none {
      expect (read_file("site/a.conf"), read_file("site/.lapse/conflict-1-a.conf")) == ("odd", none)
    }
  })
}

test "whatever fails, the file is whole" with scenarios {
  with_file(() => {
    _ = simulate(() => run_command(""))
    expect run_command("recover").exit_code == 0
    expect read_file("site/a.conf") is some("old" | "new")
    expect run_command("").exit_code == 0
    expect read_file("site/a.conf") == "new" and read_file("site/.lapse/conflict-1-a.conf") is none
  })
}

// Like lapse, this recovers and reads in one run, since a power cut can turn a receipt back into a
// note.
fn count_receipts() -> Int? { run_command("recover").stdout.trim().to_int() }

test "whatever fails, there's a receipt just if the change was made, even after another save"
    with scenarios {
  set_time_limit(120s)
  with_file(() => {
    can_swap = each(true, false)
    main_host().edit_disk(disk => { disk.supports_swaps = can_swap })
    _ = simulate(() => run_command("receipt"))
    is_made = read_file("site/a.conf") == "new"
    if each(true, false) { write_file("site/a.conf", "theirs") }
    expect count_receipts() == if is_made { 1 } else { 0 }
  })
}

test "a receipt is kept on a disk that can do little" with scenarios {
  with_file(() => {
    main_host().edit_disk(disk => {
      disk.can_sync_folders = false
      disk.supports_swaps = false
      disk.supports_new_renames = false
      disk.supports_links = false
    })

    expect run_command("receipt").exit_code == 0 and count_receipts() == 1
  })
}

test "a change that collides with a save leaves no receipt, even if the two are the same"
    with scenarios {
  with_file(() => {
    (theirs, operation) = (each("theirs", "new"), each(1..=most_operations))
    (_, found) = sim.pause_at_file_operation(
      operation,
      1m,
      () => run_command("receipt"),
      _ => {
        found = read_file("site/a.conf")
        write_file("site/a.conf", theirs)
        found
      },
    )
    expect count_receipts() == if found == "old" { 0 } else { 1 }
  })
}

fn crash_with_displaced_save(in_file: Str) {
  write_file("site/a.conf", in_file)
  write_file("site/{draft}", "theirs")
  write_file("site/{swap_note}", bytes.encode(Note {
    path: "a.conf",
    expected: "old".bytes,
    replacement: "new".bytes,
  }))
}

test "a save that a crash left swapped out is put back" with scenarios {
  with_file(() => {
    crash_with_displaced_save(each("new", "old"))
    _ = simulate(() => run_command("recover"))
    expect run_command("recover").exit_code == 0
    expect read_file("site/a.conf") == "theirs"
  })
}

test "if the file was saved again meanwhile, both saves are kept" with scenarios {
  with_file(() => {
    crash_with_displaced_save("newer")
    expect run_command("recover").exit_code == 0
    expect read_file("site/a.conf") == "newer"
      and read_file("site/.lapse/conflict-1-a.conf") == "theirs"
  })
}

test "a save at any moment of putting another back loses neither" with scenarios {
  with_file(() => {
    crash_with_displaced_save("new")
    operation = each(1..=most_operations)
    (_, saved) = sim.pause_at_file_operation(
      operation,
      1m,
      () => run_command("recover"),
      _ => write_file("site/a.conf", "now"),
    )
    if operation == most_operations { expect saved is none }

    kept = (read_file("site/a.conf"), read_file("site/.lapse/conflict-1-a.conf"))
    if saved is none {
      expect kept is (some("theirs"), none)
    } else {
      // The earlier save only stands if the later one came just as that was swapped back in.
      expect kept is (some("now"), none | some("theirs")) | (some("theirs"), some("now"))
    }
  })
}

test "a damaged note stops the recovery, and nothing is thrown away" with scenarios {
  with_file(() => {
    crash_with_displaced_save("new")
    write_file("site/{swap_note}", "nonsense")
    expect run_command(each("", "recover")).exit_code == 1
    expect read_file("site/a.conf") == "new" and read_file("site/{draft}") == "theirs"
  })
}

test "lapse puts a swapped-out save back before it reads the files" with scenarios {
  scenarios.run(main.main, autostart: false, () => {
    crash_with_displaced_save("new")
    expect run_command("once site").exit_code == 0
    expect read_file("site/a.conf") == "theirs"
  })
}

// What `apply` leaves if it's killed, the disk fails or someone else acts while it runs.
import io
import sim
import server/scenarios {
  CommandResult, check_concurrent, main_host, power_loss, read_file, remove_file, run_command,
  start_command,
}
import ../main {
  apply_plan, during, max_operations, mode_of, monday, put, run_plan, set_aside, sync_disk,
  thursday, with_machine, workspace,
}

// One file to replace, and one to bring back along with its folder.
fn with_small_plan(scene: fn()) {
  with_machine(() => {
    put("backups/2020-03-02/d/a", "good a", monday)
    put("backups/2020-03-02/e/b", "good b", monday)
    put("live/d/a", "OOPS", during)
    expect run_plan("--emptied --missing --contains OOPS").exit_code == 0
    sync_disk()
    scene()
  })
}

fn expect_restored() {
  expect read_file("live/d/a") == "good a" and set_aside("d/a") == "OOPS"
  expect read_file("live/e/b") == "good b"
}

fn says_set_aside(path: Str, applied: CommandResult) -> Bool {
  applied.stderr.contains("set aside as /here/live/{workspace()}/files/{path}\n")
}

// Crashes, power cuts and faulty disks

test "whatever fails, nothing is lost, and applying again finishes the work" with scenarios {
  set_time_limit(120s)
  with_small_plan(() => {
    // Where a rename can't refuse to replace, as on NFS, it's a link and then a removal.
    has_new_renames = each(true, false)
    main_host().edit_disk(disk => disk.supports_new_renames = has_new_renames)
    first = simulate(() => run_command(apply_plan))
    if each(false, true) { power_loss() }
    if first.exit_code == 0 { expect_restored() }
    expect read_file("live/d/a") == "OOPS" or set_aside("d/a") == "OOPS"
    expect read_file("live/d/a") is none | some("OOPS" | "good a")
    expect read_file("live/e/b") is none | some("good b")

    expect run_command(apply_plan).exit_code == 0
    power_loss()
    expect_restored()
  })
}

test "whatever fails, applying again restores moved files, and only under their new names"
    with scenarios {
  set_time_limit(120s)
  with_machine(() => {
    put("backups/2020-03-02/old/a", "good a", monday)
    put("backups/2020-03-02/old/e/b", "good b", monday)
    put("live/new/a", "OOPS", during)
    expect run_plan("--emptied --missing --contains OOPS --moved old=new").exit_code == 0
    sync_disk()
    _ = simulate(() => run_command(apply_plan))
    expect read_file("live/new/a") == "OOPS" or set_aside("new/a") == "OOPS"

    expect run_command(apply_plan).exit_code == 0
    power_loss()
    expect read_file("live/new/a") == "good a" and set_aside("new/a") == "OOPS"
    expect read_file("live/new/e/b") == "good b" and mode_of("live/old") is none
  })
}

test "whatever fails, a run that ends with a file set aside and not restored says where it is"
    with scenarios {
  set_time_limit(120s)
  with_small_plan(() => {
    applied = simulate(except: [:crash], () => run_command(apply_plan))
    if applied.exit_code == 1 and read_file("live/d/a") is none {
      expect says_set_aside("d/a", applied)
    }
  })
}

test "a folder that a killed run made below another survives a later power cut" with scenarios {
  set_time_limit(120s)
  with_machine(() => {
    put("backups/2020-03-02/d/e/b", "good b", monday)
    put("live/d/other", "", thursday)
    expect run_plan("--emptied --missing").exit_code == 0
    sync_disk()
    _ = simulate(only: [:crash], () => run_command(apply_plan))
    expect run_command(apply_plan).exit_code == 0
    power_loss()
    expect read_file("live/d/e/b") == "good b"
  })
}

test "after a crash, a change of mind puts the old file back" with scenarios {
  with_small_plan(() => {
    _ = simulate(() => run_command(apply_plan))
    _ = run_command("choose plan d/a --keep")

    // The simulation may cut the power after that command, and undo a rename that wasn't synced.
    was_restored = read_file("live/d/a") == "good a"
    expect run_command(apply_plan).exit_code == 0
    power_loss()
    expect read_file("live/d/a") == if was_restored { "good a" } else { "OOPS" }
  })
}

test "files are restored on a disk that can't sync a folder" with scenarios {
  with_small_plan(() => {
    main_host().edit_disk(disk => disk.can_sync_folders = false)
    expect run_command(apply_plan).exit_code == 0
    expect_restored()
  })
}

// Writes during a restore

test "a file that's saved at any moment of a restore keeps that work" with scenarios {
  set_time_limit(120s)
  with_small_plan(() => {
    operation = each(1..=max_operations)
    (path, by_rename) = each(("live/d/a", false), ("live/d/a", true), ("live/e/b", false))
    (_, saved) = sim.pause_at_file_operation(
      operation,
      1m,
      () => run_command(apply_plan),
      _ => {
        main_host().edit_disk(disk => {
          if by_rename { _ = disk.files.swap_remove(path) }
          disk.write_file(path, "new work")
        })
      },
    )

    if operation == max_operations { expect saved is none }  // So no operation was left out.
    if saved is none { return }
    expect read_file(path) == "new work"
    _ = run_command(apply_plan)
    expect read_file(path) == "new work"
  })
}

// A `disguised` write keeps the file's size and time.
type Write = appended | disguised

fn expect_said_to_be_set_aside(path: Str, applied: CommandResult) {
  expect applied.exit_code == 1 and says_set_aside(path, applied)
}

// Has apply restore a log of this size again and again, with a write before each of its file
// operations in turn. Returns how many of those writes left the log set aside.
fn count_moments_at_risk(size: Size, write: Write) -> Size {
  (good, damaged, mine) = ("good".pad_end(size), "\0".repeat(size), "mine".pad_end(size))
  put("backups/2020-03-02/log", good, monday)
  var at_risk = 0, operation = 0
  loop {
    operation += 1
    main_host().run_function(() => io.remove_tree("live"))
    remove_file("plan")
    put("live/log", damaged, during)
    expect run_plan("--emptied --zeroed").exit_code == 0
    (applied, written) = sim.pause_at_file_operation(
      operation,
      1m,
      () => run_command(apply_plan),
      _ => match write {
        :appended => put("live/log", (read_file("live/log") else "") + "more", thursday)
        :disguised => put("live/log", mine, during)
      },
    )

    if written is none { return at_risk }
    (live, aside) = (read_file("live/log"), set_aside("log"))
    if applied.exit_code == 0 {
      expect live == (if write is :appended { good + "more" } else { mine }) and aside == damaged
    } else if aside is none {
      expect live == if write is :appended { damaged + "more" } else { mine }
      expect applied.stderr == "restore-live: can't restore log: it has changed since the plan\n"
    } else {
      at_risk += 1
      expect if write is :appended {
        live == "more" and aside == damaged
      } else {
        (live == mine and aside == damaged) or (live == good and aside == mine)
      }

      expect_said_to_be_set_aside("log", applied)
      expect_said_to_be_set_aside("log", run_command(apply_plan))
      expect run_command("choose plan log --keep").exit_code == 0
      expect_said_to_be_set_aside("log", run_command(apply_plan))
      expect (read_file("live/log"), set_aside("log")) == (live, aside)
    }
  }
}

test "a write leaves a file whole, or every run says where it's set aside, whatever its size"
    with scenarios {
  set_time_limit(120s)
  write = each(Write.all)
  with_machine(() => {
    // The larger one is read in several pieces.
    expect count_moments_at_risk(4, write) == count_moments_at_risk(140_000, write)
  })
}

// Other runs and signals

test "two runs at once restore each file once" with scenarios {
  set_time_limit(120s)
  with_small_plan(() => check_concurrent(apply_plan, apply_plan))
}

test "Ctrl-C never leaves a file missing" with scenarios {
  set_time_limit(120s)
  with_small_plan(() => {
    process = start_command(apply_plan)
    (code, _) = sim.pause_at_file_operation(
      each(1..=max_operations),
      1m,
      () => process.wait_for_exit(1m),
      _ => process.signal(:int),
    )

    expect read_file("live/d/a") is some("OOPS" | "good a")
    if code == 0 { expect_restored() } else { expect code == 130 }
  })
}

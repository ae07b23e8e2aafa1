// The mode, owner and group of a restored file. The scripts in test/ try ACLs on a real disk.
import file_details
import io
import sim
import system
import server/scenarios { main_host, power_loss, read_file, run_command }
import ../main {
  apply_plan, during, file_time, max_operations, mode_of, monday, put, run_plan, set_mode, snapshot,
  sync_disk, thursday, with_machine, workspace,
}

// What the script left of pay.csv in the live folder.
type Remains = file | link | nothing

// Makes a plan that restores pay.csv. `live_mode` is for a file that remains.
fn with_pay(backup_mode: Int, live_mode: Int, remains: Remains = :file, scene: fn()) {
  with_machine(() => {
    put("backups/2020-03-02/pay.csv", "salaries", monday)
    set_mode("backups/2020-03-02/pay.csv", backup_mode)
    put("live/notes", "", thursday)
    match remains {
      :file => {
        put("live/pay.csv", "", during)
        set_mode("live/pay.csv", live_mode)
      }
      :link => main_host().run_function(() => {
        live = io.Folder.open_to_edit("live")
        file_details.make_symlink_below(live, "pay.csv", "notes")
        file_details.set_metadata(live, "pay.csv", modified: file_time(during))
      })
      :nothing => {}
    }

    expect run_plan("--emptied --missing").exit_code == 0
    if remains is :link {
      expect run_command("choose plan pay.csv --good").exit_code == 0
    }

    scene()
  })
}

// Keeping a private file private

test "a restored file isn't opened to those whom its backup keeps out" with scenarios {
  (backup_mode, live_mode, restored_mode, is_named) = each(
    (0o600, 0o644, 0o600, true),
    (0o640, 0o666, 0o660, true),
    (0o400, 0o775, 0o700, true),
    (0o644, 0o600, 0o600, false),
    (0o444, 0o664, 0o664, false),
    (0o600, 0o600, 0o600, false),
  )

  notice =
    "restore-live: pay.csv: its permissions were narrowed, since its backup is more private\n"
  with_pay(backup_mode, live_mode, () => {
    applied = run_command(apply_plan)
    expect applied.exit_code == 0 and read_file("live/pay.csv") == "salaries"
    expect mode_of("live/pay.csv") == restored_mode
    expect applied.stderr == if is_named { notice } else { "" }

    expect mode_of("live/{workspace()}/files/pay.csv") == live_mode
  })
}

// Has the inode and mode of each file in the live folder, including those that are set aside.
fn live_modes() -> List<(Int, Int)> {
  main_host().run_function(() => {
    live = io.Folder.open_to_read("live")
    live.walk("", _ => true).filter_map(entry => {
      found = try file_details.metadata_in(live, entry.name)
      (found.inode, found.mode)
    })
  })
}

// Whoever opens a file while it's empty can read what's written later. Nor is the set-aside folder
// any cover, once its owner has opened it up to let people fetch their files.
test "a private file isn't open to others at any moment of its restore" with scenarios {
  set_time_limit(120s)
  (backup_mode, kept_out) = each((0o600, 0o077), (0o640, 0o007))
  with_pay(backup_mode, 0o666, () => {
    operation = each(1..=max_operations)
    (applied, seen) =
      sim.pause_at_file_operation(operation, 1m, () => run_command(apply_plan), _ => live_modes())
    if operation == max_operations { expect seen is none }  // So no operation was left out.
    expect applied.exit_code == 0 and read_file("live/pay.csv") == "salaries"

    restored = main_host().run_function(() => file_details.metadata("live/pay.csv", follow: false))
    for (inode, mode) in seen else [] {
      if inode == restored?.inode { expect (mode & kept_out) == 0 }
    }
  })
}

test "whatever fails, a private file stays private, and applying again restores it" with scenarios {
  set_time_limit(120s)
  with_pay(0o600, 0o644, () => {
    sync_disk()
    _ = simulate(() => run_command(apply_plan))
    if read_file("live/pay.csv") == "salaries" { expect mode_of("live/pay.csv") == 0o600 }

    expect run_command(apply_plan).exit_code == 0
    power_loss()
    expect read_file("live/pay.csv") == "salaries" and mode_of("live/pay.csv") == 0o600
  })
}

test "a private file isn't restored on a disk that can't keep it private" with scenarios {
  with_pay(0o600, 0o755, each(:file, :nothing), () => {
    main_host().edit_disk(disk => disk.fixed_mode = 0o755)
    applied = run_command(apply_plan)
    expect applied.exit_code == 1 and applied.stderr.contains("can't restore pay.csv")
    expect snapshot("live").all(((_, _, text)) => text is none | some(""))
  })
}

// Owners and groups

data Ids { user: Int, group: Int }

const colleague = Ids { user: 1001, group: 1002 }
const member = Ids { user: 1003, group: 1002 }
const root = Ids { user: 0, group: 0 }

fn give(path: Str, ids: Ids) {
  main_host().run_function(() => file_details.chown(system.any_path(path), ids.user, ids.group))
}

// Gives `ids` to the file that a restored pay.csv should take them from. Any other gets another's.
fn give_pay(remains: Remains, ids: Ids) {
  give(
    "backups/2020-03-02/pay.csv",
    if remains is :file { Ids { user: 2001, group: 2002 } } else { ids },
  )
  if remains is :file { give("live/pay.csv", ids) }
}

fn ids_of(path: Str) -> Ids? {
  main_host().run_function(() => {
    found = file_details.metadata_in(io.Folder.open_to_read("."), path)
    found.map(file => Ids { user: file.user, group: file.group })
  })
}

fn log_in(ids: Ids) {
  main_host().edit_disk(disk => {
    disk.user = ids.user
    disk.group = ids.group
  })
}

test "a colleague's file is named if it becomes mine" with scenarios {
  (owner, runner, restored, notice) = each(
    (colleague, member, member, "restore-live: pay.csv: its owner couldn't be kept\n"),
    (colleague, root, colleague, ""),
    (member, member, member, ""),
  )

  with_pay(0o644, 0o644, () => {
    give("live/pay.csv", owner)
    log_in(runner)
    applied = run_command(apply_plan)
    expect applied.exit_code == 0 and read_file("live/pay.csv") == "salaries"
    expect ids_of("live/pay.csv") == restored and mode_of("live/pay.csv") == 0o644
    expect applied.stderr == notice
  })
}

test "a file is said to have lost its owner or its group just if it has" with scenarios {
  had = Ids { user: each(colleague.user, member.user), group: each(member.group, 1004) }

  // A draft is made in another way if its backup is more private than the live file.
  (remains, backup_mode) =
    each<(Remains, Int)>((:file, 0o644), (:file, 0o600), (:link, 0o644), (:nothing, 0o644))
  with_pay(backup_mode, 0o644, remains, () => {
    give_pay(remains, had)
    runner = each(root, member)
    log_in(runner)
    applied = run_command(apply_plan)
    expect applied.exit_code == 0 and read_file("live/pay.csv") == "salaries"

    now = ids_of("live/pay.csv") else panic("it has been read")
    expect now == if runner == root { had } else { member }
    expect applied.stderr.contains("owner") == (now.user != had.user)
    expect applied.stderr.contains("group") == (now.group != had.group)
    expect applied.stderr.lines().all(line => line.starts_with("restore-live: pay.csv: "))
  })
}

test "whatever fails, a file doesn't lose its owner without a word" with scenarios {
  set_time_limit(120s)
  remains: Remains = each(:file, :nothing)
  with_pay(0o644, 0o644, remains, () => {
    give_pay(remains, colleague)
    sync_disk()
    log_in(member)
    first = simulate(() => run_command(apply_plan))
    second = run_command(apply_plan)
    expect second.exit_code == 0 and ids_of("live/pay.csv") == member
    expect (first.stderr + second.stderr).contains("pay.csv: its owner couldn't be kept")
  })
}

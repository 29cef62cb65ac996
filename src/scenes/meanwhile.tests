// Has another program change an archive while an add or a resize works on it.
import file_changes
import file_details
import io
import sim
import tasks
import server/scenarios {
  CommandResult, HostProcess, main_host, read_file_bytes, run_command, start_command, write_file,
}
import ../main { add_drawings, failure, with_machine }
import ./pictures { speck }

with scenarios

// What another program may do to the archive top/a/winter, which commands call top/here/current.
type Change =
  | move_link
  | move_folder_link
  | move_folder
  | move_aside
  | remove
  | rename_over
  | copy_over
  | copy_twin_over
  | copy_over_in_disguise
  | copy_text_over

fn Change.make(self) {
  main_host().run_function(() => match self {
    :move_link => point("top/a/current", "other")
    :move_folder_link => point("top/here", "b")
    :move_folder => {
      io.rename("top/a", "top/aside")
      io.rename("top/b", "top/a")
    }
    :move_aside => io.rename("top/a/winter", "top/a/aside")
    :remove => io.remove("top/a/winter")
    :rename_over => io.rename("top/a/other", "top/a/winter")
    :copy_over => file_changes.create("top/a/winter").add(io.read("other"))
    :copy_twin_over => file_changes.create("top/a/winter").add(io.read("twin"))
    :copy_over_in_disguise => {
      before = io.stat("top/a/winter") else panic("it's there until it's changed")
      file_changes.create("top/a/winter").add(io.read("twin"))
      file_details.set_times("top/a/winter", before.modified, before.modified)
    }
    :copy_text_over => file_changes.create("top/a/winter").add("It snowed all day.\n")
  })
}

fn point(link: Path, target: Path) {
  file_details.make_symlink(target, "top/link")
  io.rename("top/link", link, durable: false)
}

fn lay_out_archives() {
  main_host().run_function(() => {
    io.remove_tree("top")
    for folder in ["a", "b"] {
      io.make_folders("top/{folder}")
      file_details.make_symlink("winter", "top/{folder}/current")
    }

    file_details.make_symlink("a", "top/here")
    io.save("top/a/winter", io.read("winter"))
    io.save("top/a/other", io.read("other"))
    io.save("top/b/winter", io.read("other"))
  })
}

// The twin has the size and the radius of the archive "winter", but other flakes.
fn with_archives_to_change(flake_count: Size, scene: fn()) {
  with_machine(() => {
    for (name, mark) in [("winter", "#"), ("twin", ".")] {
      expect add_drawings(name, "flake\n{mark}\n".repeat(flake_count)).exit_code == 0
    }

    expect read_file_bytes("winter")?.size == read_file_bytes("twin")?.size
    expect run_command("pack other -n 2 -r 0").exit_code == 0
    write_file("drawn", speck)
    scene()
  })
}

// What a command printed, and all the files afterwards.
data Outcome { printed: CommandResult, files: Map<Text, List<u8>> }

fn outcome_of(steps: fn() -> CommandResult) -> Outcome {
  lay_out_archives()
  printed = steps()
  var files = main_host().edit_disk(disk => copy disk.files)
  files.retain((name, _) => name.starts_with("top/"))
  Outcome { printed, files }
}

fn changed_meanwhile() -> CommandResult {
  failure(3, `"top/here/current": the archive changed meanwhile, so nothing was saved`)
}

// Makes the change before each of the command's file operations in turn. The command has to act as
// if the change came before it or after it, or else say so and save nothing.
fn check_change(change: Change, command: Str) {
  allowed = [
    outcome_of(() => {
      change.make()
      run_command(command)
    }),
    outcome_of(() => {
      printed = run_command(command)
      change.make()
      printed
    }),
    outcome_of(() => {
      change.make()
      changed_meanwhile()
    }),
  ]

  var operation = 1, last_before_save = 0, missed = List<Int>()
  loop {
    var was_unsaved: Bool? = none
    outcome = outcome_of(() => {
      (printed, seen) = sim.pause_at_file_operation(
        operation,
        1m,
        () => run_command(command),
        _ => {
          is_unsaved = read_file_bytes("top/a/winter") == read_file_bytes("winter")
          change.make()
          is_unsaved
        },
      )

      was_unsaved = seen
      printed
    })

    if was_unsaved is none { break }
    if was_unsaved == true { last_before_save = operation }
    if not allowed.has(outcome) {
      expect outcome.printed.exit_code == 0  // Only a save that goes ahead can be let off.
      missed.push(operation)
    }

    operation += 1
  }

  // README.md's limit is the save's last instant, which is its rename and the look just before it.
  expect missed.filter(at => at != last_before_save and at != last_before_save - 1) == []
}

test "whenever another program changes the archive, no flakes are written over" {
  set_time_limit(120s)
  change = each(Change.all)
  command = each("add top/here/current drawn", "resize top/here/current 1")
  with_archives_to_change(3, () => check_change(change, command))
}

// Unlike a small one, it's read a piece at a time, so it can be seen half old and half new.
test "a large archive that's copied over while it's checked isn't called damaged" {
  set_time_limit(120s)
  command = each("add top/here/current drawn", "resize top/here/current 0")
  change = each(Change.copy_over, :copy_twin_over)
  with_archives_to_change(44_000, () => check_change(change, command))
}

test "links that move to and fro don't mix up two archives" {
  set_time_limit(120s)
  command = each("add top/here/current drawn", "resize top/here/current 1")
  change = each(Change.move_link, :move_folder_link)
  with_archives_to_change(3, () => {
    allowed = [
      outcome_of(() => run_command(command)),
      outcome_of(() => {
        change.make()
        run_command(command)
      }),
      outcome_of(changed_meanwhile),
    ]

    expect allowed.has(outcome_of(() => simulate(only: [], () => {
      process = start_command(command)
      while process.exit_code() is none {
        change.make()
        _ = tasks.sleep(1ms * Sim.below(9))
        main_host().run_function(() => {
          point("top/here", "a")
          point("top/a/current", "winter")
        })

        _ = tasks.sleep(1ms * Sim.below(9))
      }

      finish(process)
    })))
  })
}

fn finish(process: HostProcess) -> CommandResult {
  exit_code = process.wait_for_exit(1h) else panic("nothing keeps it waiting")
  CommandResult { exit_code, stdout: process.stdout(), stderr: process.stderr() }
}

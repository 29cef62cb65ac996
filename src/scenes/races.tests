// Runs the program's own commands at the same time.
import sim
import tasks
import server/scenarios {
  CommandResult, check_concurrent, read_file_bytes, run_command, start_command,
}
import ../main { with_archive, with_machine }
import ./pictures { write_drawings }

with scenarios

// The first resize is to the archive's own radius, and the star's is between the other two.
const on_an_archive = [
  "pack winter -n 1 -r 4",
  "pack winter -n 2 -r 4",
  "add winter speck",
  "add winter star",
  "resize winter 6",
  "resize winter 8",
  "resize winter 12",
  "rank winter",
  "unpack winter",
]

test "two commands at once act as if one ran after the other" {
  set_time_limit(120s)
  (first, second) = (each(on_an_archive), each(on_an_archive))
  with_archive(() => {
    write_drawings()
    check_concurrent(first, second)
  })
}

const creating_one = ["pack new -n 1", "add new speck", "add new star"]

test "two commands that both create an archive don't undo each other" {
  set_time_limit(120s)
  (first, second) = (each(creating_one), each(creating_one))
  with_machine(() => {
    write_drawings()
    check_concurrent(first, second)
  })
}

// A pack that's creating the archive has no file there yet for the add to lock.
test "an add that waits long to create an archive says what it's waiting for" {
  with_machine(() => {
    write_drawings()
    var messages = List<Text>()
    loop {
      (_, seen) = sim.pause_at_file_operation(
        messages.size + 1,
        1m,
        () => run_command("pack new -n 1"),
        _ => {
          adder = start_command("add new speck")
          _ = adder.wait_for_exit(15s)
          adder
        },
      )

      adder = seen else break
      expect adder.wait_for_exit(1m) == 0
      messages.push(adder.stderr())
      scenarios.remove_file("new")
    }

    expect messages.any(message => message.starts_with("waiting for the lock on new"))
  })
}

fn expect_all_succeed(commands: [Str]) {
  simulate(only: [], () => {
    tasks.each_index(commands.size, index => {
      finished = run_command(commands[index])
      expect (finished.exit_code, finished.stderr) == (0, "")
    })
  })
}

// It takes three for one to replace the new archive while another is still trying to create it.
test "adds that race to create an archive all succeed" {
  with_machine(() => {
    write_drawings()
    expect_all_succeed(["add new speck"; 4])
    expect run_command("unpack new").stdout.count("#") == 4
  })
}

test "adds and resizes at once all succeed, and lose no flake" {
  set_time_limit(120s)
  with_machine(() => {
    write_drawings()
    expect run_command("add new speck").exit_code == 0
    expect_all_succeed(["add new speck", "resize new 3", "add new speck", "resize new 5"])
    expect run_command("unpack new").stdout.count("#") == 3
  })
}

// What each command printed, and the archive afterwards.
data Overlap { printed: List<CommandResult>, saved: List<u8>? }

// Runs the commands one at a time in each order that begins with these, on a missing archive.
fn in_every_order(commands: [Str], order: [Int]) -> List<Overlap> {
  if order.size < commands.size {
    left = List.filled_by(commands.size, index => index).filter(index => not order.has(index))
    return left.flat_map(next => in_every_order(commands, order + [next]))
  }

  var printed = List.filled(commands.size, CommandResult {})
  for index in order { printed[index] = run_command(commands[index]) }
  saved = read_file_bytes("new")
  scenarios.remove_file("new")
  [Overlap { printed, saved }]
}

test "commands that overlap on a missing archive act as if they ran one at a time" {
  set_time_limit(120s)
  commands = [
    "pack new -n 1 -r 1",
    each("pack new -n 2 -r 2", "add new speck"),
    each("resize new 3", "add new speck"),
    "add new speck",
  ]

  with_machine(() => {
    write_drawings()
    allowed = in_every_order(commands, [])
    printed = simulate(
      only: [],
      () => tasks.map_index(commands.size, index => run_command(commands[index])),
    )
    expect allowed.has(Overlap { printed, saved: read_file_bytes("new") })
  })
}

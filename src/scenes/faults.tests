// Tries a kill, a power cut and a failing disk at each file operation of a save.
import server/scenarios { check_all_or_nothing, run_command }
import ../main { with_archive }
import ./pictures { write_drawings }

with scenarios

test "whatever fails, a pack leaves the old archive or the new one" {
  name = each("winter", "new")
  with_archive(() => check_all_or_nothing("pack {name} -n 2 -r 4", reads: ["rank {name}"]))
}

// The archive "roomy" has three rings of air, so it can be narrowed as well as widened.
test "whatever fails, an add or a resize happens whole or not at all" {
  set_time_limit(120s)
  (command, name, operand) = each(
    ("add", "winter", "speck"),
    ("add", "winter", "star"),
    ("add", "new", "speck"),
    ("resize", "roomy", "6"),
    ("resize", "roomy", "12"),
  )

  with_archive(() => {
    write_drawings()
    expect run_command("pack roomy -n 3 -r 6 -s 5").exit_code == 0
    expect run_command("resize roomy 9").exit_code == 0
    check_all_or_nothing("{command} {name} {operand}", reads: ["unpack {name}"])
  })
}

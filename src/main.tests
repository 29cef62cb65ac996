// These tests run the real main on a simulated machine.
import file_changes
import file_details
import sim
import tasks
import server/scenarios {
  CommandResult, HostProcess, start_command, check_all_or_nothing, check_concurrent, main_host,
  read_file_bytes, run_command, write_file,
}
import ./growth
import ./helpers { archive_of }

// Runs a test's commands on a machine where the file "winter" is an archive of three flakes.
fn with_archive(scene: fn()) {
  scenarios.run(main, autostart: false, () => {
    expect run_command("pack winter -n 3 -r 6 -s 5").exit_code == 0
    scene()
  })
}

test "rank prints from the archive what pack printed" with scenarios {
  with_archive(() => {
    packed = run_command("pack other -n 20 -r 12")
    expect packed.exit_code == 0 and packed.stdout.lines().size == 21
    expect run_command("rank other") == packed
  })
}

test "unpack draws the flakes that were grown" with scenarios {
  winter = "-n 8 -s 2 -r {each(0, 1, 2, 3, 15)}"
  with_archive(() => {
    expect run_command("pack winter {winter}").exit_code == 0
    grown = run_command("grow {winter}")
    expect grown.exit_code == 0 and grown.stdout.count("flake") == 8
    expect run_command("unpack winter") == grown
  })
}

test "unpack can draw one flake" with scenarios {
  with_archive(() => {
    singles = [1, 2, 3].map(number => run_command("unpack winter --flake {number}").stdout)
    expect singles.join("") == run_command("unpack winter").stdout
    expect singles[1].starts_with("flake 2\n")
    expect run_command("unpack winter -f 0").exit_code == 2
    expect run_command("unpack winter -f {Int.max_value()}").exit_code == 2
    expect run_command("unpack winter -f 4") == CommandResult {
      exit_code: 2,
      stderr: "snowflake: there's no flake 4: the archive has 3\n",
    }
  })
}

test "a winter without snow has an empty ranking" with scenarios {
  with_archive(() => {
    empty = CommandResult { stdout: "rank  flake  flaw bytes  flaws  wedge bytes  symmetry\n" }
    expect run_command("pack winter -n 0") == empty
    expect run_command("rank winter") == empty
    expect run_command("unpack winter") == CommandResult {}
  })
}

test "an archive that's cut short is refused, and none of it is printed" with scenarios {
  with_archive(() => {
    bytes = read_file_bytes("winter") else panic("it was just packed")
    write_file("cut", bytes[..bytes.size - 1])
    refusal = CommandResult {
      exit_code: 1,
      stderr: "snowflake: \"cut\": the archive has been cut short\n",
    }

    expect run_command("rank cut") == refusal
    expect run_command("unpack cut") == refusal
    expect run_command("unpack cut -f 1") == refusal
  })
}

test "what pack wrote is refused wherever it's cut" with scenarios {
  with_archive(() => {
    bytes = read_file_bytes("winter") else panic("it was just packed")
    for kept in 0..bytes.size {
      write_file("cut", bytes[..kept])
      expect run_command("unpack cut") == CommandResult {
        exit_code: 1,
        stderr: "snowflake: \"cut\": the archive has been cut short\n",
      }
    }
  })
}

test "a wrong request exits with 2, and a failed save with 3" with scenarios {
  with_archive(() => {
    expect run_command("rank x")
      == CommandResult { exit_code: 2, stderr: "snowflake: \"x\": no such file or folder\n" }
    for request in ["", "pack", "pack x -n -1", "pack x -r 65536", "pack x -r -1"] {
      expect run_command(request).exit_code == 2
    }

    expect run_command("pack no/x -n 1")
      == CommandResult { exit_code: 3, stderr: "snowflake: \"no/x\": no such file or folder\n" }
  })
}

test "whatever fails, the archive is the old one or the new one" with scenarios {
  name = each("winter", "new")
  with_archive(() => check_all_or_nothing("pack {name} -n 2 -r 4", reads: ["rank {name}"]))
}

table Concurrent | arguments: Str {
  pack_one       | "pack winter -n 1 -r 4"
  pack_two       | "pack winter -n 2 -r 4"
  rank           | "rank winter"
  unpack         | "unpack winter"
}

test "two commands at once act as if one ran after the other" (
  first: Concurrent,
  second: Concurrent,
) with scenarios {
  with_archive(() => check_concurrent(first.arguments, second.arguments))
}

test "a winter of several batches makes the archive that one batch would" with scenarios {
  with_archive(() => {
    expect run_command("pack winter -n 1100 -r 3 -s 9").exit_code == 0
    flakes = List.filled_by(1100, index => growth.grow(9, index, 3))
    expect read_file_bytes("winter") == archive_of(flakes, 3)
  })
}

fn ranking_of(rows: [Str]) -> CommandResult {
  heading = "rank  flake  flaw bytes  flaws  wedge bytes  symmetry"
  CommandResult { stdout: "{heading}\n{rows.join("\n")}\n" }
}

fn add_drawings(name: Str, text: Str) -> CommandResult {
  write_file("drawn", text)
  run_command("add {name} drawn")
}

const three_drawings = """
  flake 882
      # . . . #
     . # . . # .
    . . # . # . .
   . . . # # . . .
  # # # # . # # # .
   . . . # # . . .
    . . # . # . .
     . # . . # .
      # . . . #

  flake from the porch, #2
      # . # . .
     # # . # # .
    # . # . # . .
   . . . # . . # #
  . # . . . . # . #
   . . # # # . # .
    # . # # . . .
     . . . . . #
      . . . . .
  flake
      . . . . .
     . # . . # .
    . . # . # . .
   . . . # # . . .
  . # # # # # # # .
   . . . # # . . .
    . . # . # . .
     . # . . # .
      . . . . .

  """

const large_star = """
  flake 1
           # . . . . . . . . #
          . # . . . . . . . # .
         . . # . . . . . . # . .
        . . . # . . . . . # . . .
       . . . . # . . . . # . . . .
      . . . . . # . . . # . . . . .
     . . . . . . # . . # . # . . . .
    . . . . . . . # . # . . . . . . .
   . . . . . . . . # # . . . . . . . .
  # # # # # # # # # # # # # # # # # # #
   . . . . . . . . # # . . . . . . . .
    . . . . . . . # . # . . . . . . .
     . . . . . . # . . # . . . . . .
      . . . . . # . . . # . . . . .
       . . . . # . . . . # . . . .
        . . . # . . . . . # . . .
         . . # . . . . . . # . .
          . # . . . . . . . # .
           # . . . . . . . . #

  """

const widened_porch_flake = """
  flake 2
           . . . . . . . . . .
          . . . . . . . . . . .
         . . . . . . . . . . . .
        . . . . . . . . . . . . .
       . . . . . . . . . . . . . .
      . . . . . # . # . . . . . . .
     . . . . . # # . # # . . . . . .
    . . . . . # . # . # . . . . . . .
   . . . . . . . . # . . # # . . . . .
  . . . . . . # . . . . # . # . . . . .
   . . . . . . . # # # . # . . . . . .
    . . . . . # . # # . . . . . . . .
     . . . . . . . . . . # . . . . .
      . . . . . . . . . . . . . . .
       . . . . . . . . . . . . . .
        . . . . . . . . . . . . .
         . . . . . . . . . . . .
          . . . . . . . . . . .
           . . . . . . . . . .

  """

test "a collection grows by drawings of different sizes" with scenarios {
  with_archive(() => {
    expect add_drawings("mine", three_drawings) == ranking_of([
      "   1      3           1      0            2  six mirrors",
      "   2      1           2      1            2  six mirrors",
      "   3      2           -      -            8  lopsided",
    ])

    untidy = "flake 1\r\n#.#\r\n\t.##.\r\n\r\n####.\r\n.##.\r\n#.#\r\nflake 1\r\n#"
    expect add_drawings("mine", untidy) == ranking_of([
      "   2      5           1      0            2  six mirrors",
      "   4      4           2      1            2  six mirrors",
    ])

    short_row = "flake 1\n # #\n# # #\n # #\n\nflake 2\n # #\n# #\n # #\n"
    expect add_drawings("mine", short_row) == CommandResult {
      exit_code: 2,
      stderr: "snowflake: \"drawn\": line 8: this row is too short: it needs 3 cells, not 2\n",
    }

    expect add_drawings("mine", large_star)
      == ranking_of(["   5      6           3      1            4  six mirrors"])
    expect run_command("rank mine") == ranking_of([
      "   1      3           1      0            4  six mirrors",
      "   2      5           1      0            4  six mirrors",
      "   3      1           3      1            4  six mirrors",
      "   4      4           3      1            4  six mirrors",
      "   5      6           3      1            4  six mirrors",
      "   6      2          16     21            4  six mirrors",
    ])

    expect run_command("unpack mine -f 2") == CommandResult { stdout: widened_porch_flake }
  })
}

fn failure(exit_code: Int, message: Str) -> CommandResult {
  CommandResult { exit_code, stderr: "snowflake: {message}\n" }
}

test "drawings whose lines end in carriage returns are all added" with scenarios {
  with_archive(() => {
    expect add_drawings("mine", "flake a\r#\rflake b\r.\rflake c\n#\n") == ranking_of([
      "   1      1           1      0            1  six mirrors",
      "   2      2           1      0            1  six mirrors",
      "   3      3           1      0            1  six mirrors",
    ])

    porch = "flake from the porch\r  # . #\r . # # .\r# # # # .\r . # # .\r  # . #\r"
    expect add_drawings("mine", porch)
      == ranking_of(["   4      4           2      1            1  six mirrors"])
    mixed = "flake d\r\r\n # .\r\n. # #\n\r . #\rflake e\r\n#\r"
    expect add_drawings("mine", mixed) == ranking_of([
      "   4      6           1      0            1  six mirrors",
      "   6      5           2      1            1  two mirrors at 30",
    ])

    expect add_drawings("mine", "flake f\r#\r\nflake g\n\r # #\r\n# #\r # #\r")
      == failure(2, `"drawn": line 6: this row is too short: it needs 3 cells, not 2`)
    expect add_drawings("mine", "flake h\n #\r#\n# # #\n # #\n")
      == failure(2, `"drawn": line 3: a new drawing has to begin here, with "flake"`)
    expect add_drawings("mine", "flake i\r # #\r# # #\r")
      == failure(2, `"drawn": line 3: the file ends before the drawing's last row`)

    speck = "  . . .\n . . . .\n. . # . .\n . . . .\n  . . .\n"
    kept = [
      "flake 1\n{speck}",
      "flake 2\n  . . .\n . . . .\n. . . . .\n . . . .\n  . . .\n",
      "flake 3\n{speck}",
      "flake 4\n  # . #\n . # # .\n# # # # .\n . # # .\n  # . #\n",
      "flake 5\n  . . .\n . # . .\n. . # # .\n . . # .\n  . . .\n",
      "flake 6\n{speck}",
    ]

    expect run_command("unpack mine") == CommandResult { stdout: kept.join("") }
  })
}

test "bad drawings neither change an archive nor create one" with scenarios {
  name = each("winter", "new")
  with_archive(() => {
    before = read_file_bytes(name)
    expect add_drawings(name, "flake 1\n#\nflake 2\n  . . .\n . # # .\n. # # # .\n . # # .\n")
      == failure(2, `"drawn": line 7: the file ends before the drawing's last row`)
    expect add_drawings(name, " \n") == failure(2, `"drawn": there's no drawing in it`)
    expect run_command("add {name} x") == failure(2, `"x": no such file or folder`)
    expect read_file_bytes(name) == before
  })
}

fn bad_archives() -> List<List<u8>> {
  var damaged = read_file_bytes("winter") else panic("it was just packed")
  damaged[archive.header_size + 1] ^= 1
  diary = copy "It snowed all day, and well into the night.\n".bytes
  [diary, damaged, copy damaged[..20], []]
}

test "add refuses what rank does, even if the drawings are bad too" with scenarios {
  text = each("flake 1\n#\n", "sleet", "")
  with_archive(() => {
    for bytes in bad_archives() {
      write_file("bad", bytes)
      refused = run_command("rank bad")
      expect refused.exit_code == 1 and add_drawings("bad", text) == refused
      expect run_command("add bad missing") == refused
      expect read_file_bytes("bad") == bytes
    }
  })
}

test "add exits with 2 for a folder, and with 3 for a failed save" with scenarios {
  with_archive(() => {
    expect add_drawings(".", large_star).exit_code == 2
    expect add_drawings("no/x", large_star) == failure(3, `"no/x": no such file or folder`)
  })
}

test "the same flakes make the same archive by pack, by one add or by many" with scenarios {
  winter = "-s 3 -r {each(0, 1, 2, 11)}"
  with_archive(() => {
    packed = run_command("pack all -n 6 {winter}")
    expect add_drawings("one", run_command("unpack all").stdout) == packed
    expect run_command("pack many -n 2 {winter}").exit_code == 0
    for number in 3..=6 {
      expect add_drawings("many", run_command("unpack all -f {number}").stdout).exit_code == 0
    }

    expect read_file_bytes("one") == read_file_bytes("all")
    expect read_file_bytes("many") == read_file_bytes("all")
  })
}

test "whatever fails, an add happens whole or not at all" with scenarios {
  set_time_limit(120s)
  (name, text) = each(("winter", "flake\n#"), ("winter", large_star), ("new", "flake\n#"))
  with_archive(() => {
    write_file("drawn", text)
    check_all_or_nothing("add {name} drawn", reads: ["unpack {name}"])
  })
}

test "two adds at once act as if one ran after the other" with scenarios {
  name = each("winter", "new")
  with_archive(() => {
    write_file("small", "flake\n#")
    write_file("large", large_star)
    check_concurrent("add {name} small", "add {name} large")
  })
}

// It takes three for one to replace the new archive while another is still trying to create it.
test "adds that race to create an archive all succeed" with scenarios {
  with_archive(() => {
    write_file("drawn", "flake\n#")
    simulate(only: [], () => {
      tasks.each_index(4, _ => {
        added = run_command("add new drawn")
        expect (added.exit_code, added.stderr) == (0, "")
      })
    })

    expect run_command("unpack new").stdout.count("#") == 4
  })
}

test "an add and another command at once act as if one ran after the other" with scenarios {
  other = each(Concurrent.pack_one, :rank, :unpack).arguments
  (first, second) = each((other, "add winter drawn"), ("add winter drawn", other))
  with_archive(() => {
    write_file("drawn", large_star)
    check_concurrent(first, second)
  })
}

test "a pack and an add that both create an archive don't undo each other" with scenarios {
  (first, second) = each(("pack new -n 1", "add new drawn"), ("add new drawn", "pack new -n 1"))
  with_archive(() => {
    write_file("drawn", large_star)
    check_concurrent(first, second)
  })
}

const three_of_radius_4 = """
  flake 1
      # . . . #
     . # . . # .
    . . # . # # .
   . . . # # . . .
  # # # # # # # # #
   . . . # # . . .
    . . # . # . .
     . # . . # .
      # . . . #
  flake 2
      # . # . .
     # # . # # .
    . . . . # . .
   . . . # . . # #
  . . . . . . # . #
   . . # # # . # .
    # . # # . . .
     . . . . . #
      . . . . .
  flake 3
      . . . . .
     . # . # # .
    . # # . # . .
   . . . # # . # .
  . # # # # # # # .
   . # . # # . . .
    . . # . # # .
     . # # . # .
      . . . . .

  """

const with_wide_margin = """
  flake with a wide margin
           . . . . . . . . . .
          . . . . . . . . . . .
         . . . . . . . . . . . .
        . . . . . . . . . . . . .
       . . . . . . . . . . . . . .
      . . . . . . . . . . . . . . .
     . . . . . . . . . . . . . . . .
    . . . . . . . # . # . . . . . . .
   . . . . . . . . # # . . . . . . . .
  . . . . . . . # # # # # . . . . . . .
   . . . . . . . . # # . . . . . . . .
    . . . . . . . # . # . . . . . . .
     . . . . . . . . . . . . . . . .
      . . . . . . . . . . . . . . .
       . . . . . . . . . . . . . .
        . . . . . . . . . . . . .
         . . . . . . . . . . . .
          . . . . . . . . . . .
           . . . . . . . . . .

  """

const with_narrow_margin = """
  flake 4
      . . . . .
     . . . . . .
    . . # . # . .
   . . . # # . . .
  . . # # # # # . .
   . . . # # . . .
    . . # . # . .
     . . . . . .
      . . . . .

  """

test "a collection that a margin of air has widened is narrowed, and widened again" with scenarios {
  with_archive(() => {
    expect add_drawings("mine", three_of_radius_4 + with_wide_margin) == ranking_of([
      "   1      4           1      0            4  six mirrors",
      "   2      3           1      0            6  six turns",
      "   3      1           3      1            4  six mirrors",
      "   4      2          16     20            4  six mirrors",
    ])

    expect run_command("resize mine 4") == ranking_of([
      "   1      4           1      0            2  six mirrors",
      "   2      3           1      0            2  six turns",
      "   3      1           2      1            2  six mirrors",
      "   4      2           -      -            8  lopsided",
    ])

    expect run_command("unpack mine")
      == CommandResult { stdout: three_of_radius_4 + with_narrow_margin }
    at_40 = ranking_of([
      "   1      4           1      0           56  six mirrors",
      "   2      1           3      1           56  six mirrors",
      "   3      3          10      6           56  six mirrors",
      "   4      2          26     20           56  six mirrors",
    ])

    expect run_command("resize mine 40") == at_40
    saved = read_file_bytes("mine")
    expect run_command("resize mine 65536") is CommandResult { exit_code: 2, stdout: "", .. }
    expect run_command("resize mine 40") == at_40 and run_command("rank mine") == at_40
    expect read_file_bytes("mine") == saved
  })
}

test "a resize that would cut off ice is refused, and changes nothing" with scenarios {
  with_archive(() => {
    expect add_drawings("mine", with_wide_margin + three_of_radius_4).exit_code == 0
    before = read_file_bytes("mine")
    expect run_command("resize mine 3") == failure(2, `"mine": flake 2 has ice beyond radius 3`)
    expect run_command("resize mine 0") == failure(2, `"mine": flake 1 has ice beyond radius 0`)
    expect read_file_bytes("mine") == before
  })
}

test "a wrong request neither resizes an archive nor creates one" with scenarios {
  with_archive(() => {
    before = read_file_bytes("winter")
    for request in ["winter", "winter -1", "winter 7.5", "winter wide", "winter 7 8", ". 7"] {
      expect run_command("resize {request}") is CommandResult { exit_code: 2, stdout: "", .. }
    }

    expect run_command("resize missing 40") == failure(2, `"missing": no such file or folder`)
    expect read_file_bytes("winter") == before and read_file_bytes("missing") is none
  })
}

test "resize refuses what rank does, whatever the radius" with scenarios {
  radius = each(0, 6, 40)
  with_archive(() => {
    for bytes in bad_archives() {
      write_file("bad", bytes)
      refused = run_command("rank bad")
      expect refused.exit_code == 1 and run_command("resize bad {radius}") == refused
      expect read_file_bytes("bad") == bytes
    }
  })
}

test "an add takes the new radius as the archive's own, even if it has no flakes" with scenarios {
  radius = each(0, 3, 12)
  with_archive(() => {
    expect run_command("pack winter -n 0 -r 6").exit_code == 0
    expect run_command("resize winter {radius}") == run_command("pack other -n 0 -r {radius}")
    expect add_drawings("winter", "flake\n#") == add_drawings("other", "flake\n#")
    expect read_file_bytes("winter") == read_file_bytes("other")
  })
}

test "whatever fails, a resize happens whole or not at all" with scenarios {
  set_time_limit(120s)
  radius = each(6, 12)
  with_archive(() => {
    expect run_command("resize winter 9").exit_code == 0
    check_all_or_nothing("resize winter {radius}", reads: ["unpack winter"])
  })
}

test "a resize and another command at once act as if one ran after the other" with scenarios {
  set_time_limit(120s)
  one = "resize winter {each(6, 8)}"
  other = each(
    "add winter drawn",
    "pack winter -n 1 -r 4",
    "resize winter 8",
    "resize winter 12",
    "unpack winter",
  )

  (first, second) = each((one[..], other), (other, one[..]))
  with_archive(() => {
    write_file("drawn", large_star)
    check_concurrent(first, second)
  })
}

test "adds and resizes at once all succeed, and lose no flake" with scenarios {
  set_time_limit(120s)
  commands = ["add new drawn", "resize new 3", "add new drawn", "resize new 5"]
  with_archive(() => {
    expect add_drawings("new", "flake\n#").exit_code == 0
    simulate(only: [], () => {
      tasks.each_index(commands.size, index => {
        finished = run_command(commands[index])
        expect (finished.exit_code, finished.stderr) == (0, "")
      })
    })

    expect run_command("unpack new").stdout.count("#") == 3
  })
}

// What another program may do to the archive top/a/winter, which commands call top/here/current.
type Change =
  | move_link
  | move_folder_link
  | move_folder
  | move_aside
  | remove
  | rename_over
  | copy_over
  | copy_twin_over
  | copy_over_in_disguise
  | copy_text_over

fn Change.make(self) {
  main_host().run_function(() => match self {
    :move_link => point("top/a/current", "other")
    :move_folder_link => point("top/here", "b")
    :move_folder => {
      io.rename("top/a", "top/aside")
      io.rename("top/b", "top/a")
    }
    :move_aside => io.rename("top/a/winter", "top/a/aside")
    :remove => io.remove("top/a/winter")
    :rename_over => io.rename("top/a/other", "top/a/winter")
    :copy_over => file_changes.create("top/a/winter").add(io.read("other"))
    :copy_twin_over => file_changes.create("top/a/winter").add(io.read("twin"))
    :copy_over_in_disguise => {
      before = io.stat("top/a/winter") else panic("it's there until it's changed")
      file_changes.create("top/a/winter").add(io.read("twin"))
      file_details.set_times("top/a/winter", before.modified, before.modified)
    }
    :copy_text_over => file_changes.create("top/a/winter").add("It snowed all day.\n")
  })
}

fn point(link: Path, target: Path) {
  file_details.make_symlink(target, "top/link")
  io.rename("top/link", link, durable: false)
}

fn lay_out_archives() {
  main_host().run_function(() => {
    io.remove_tree("top")
    for folder in ["a", "b"] {
      io.make_folders("top/{folder}")
      file_details.make_symlink("winter", "top/{folder}/current")
    }

    file_details.make_symlink("a", "top/here")
    io.save("top/a/winter", io.read("winter"))
    io.save("top/a/other", io.read("other"))
    io.save("top/b/winter", io.read("other"))
  })
}

// The twin has the size and the radius of the archive "winter", but other flakes.
fn with_archives_to_change(flake_count: Size, scene: fn()) {
  scenarios.run(main, autostart: false, () => {
    for (name, mark) in [("winter", "#"), ("twin", ".")] {
      expect add_drawings(name, "flake\n{mark}\n".repeat(flake_count)).exit_code == 0
    }

    expect read_file_bytes("winter")?.size == read_file_bytes("twin")?.size
    expect run_command("pack other -n 2 -r 0").exit_code == 0
    write_file("drawn", "flake\n#")
    scene()
  })
}

// What a command printed, and all the files afterwards.
data Outcome { printed: CommandResult, files: Map<Text, List<u8>> }

fn outcome_of(steps: fn() -> CommandResult) -> Outcome {
  lay_out_archives()
  printed = steps()
  var files = main_host().edit_disk(disk => copy disk.files)
  files.retain((name, _) => name.starts_with("top/"))
  Outcome { printed, files }
}

fn changed_meanwhile() -> CommandResult {
  failure(3, `"top/here/current": the archive changed meanwhile, so nothing was saved`)
}

// Makes the change before each of the command's file operations in turn. The command has to act as
// if the change came before it or after it, or else say so and save nothing.
fn check_change(change: Change, command: Str) {
  allowed = [
    outcome_of(() => {
      change.make()
      run_command(command)
    }),
    outcome_of(() => {
      printed = run_command(command)
      change.make()
      printed
    }),
    outcome_of(() => {
      change.make()
      changed_meanwhile()
    }),
  ]

  var operation = 1, last_before_save = 0, missed = List<Int>()
  loop {
    var was_unsaved: Bool? = none
    outcome = outcome_of(() => {
      (printed, seen) = sim.pause_at_file_operation(
        operation,
        1m,
        () => run_command(command),
        _ => {
          is_unsaved = read_file_bytes("top/a/winter") == read_file_bytes("winter")
          change.make()
          is_unsaved
        },
      )

      was_unsaved = seen
      printed
    })

    if was_unsaved is none { break }
    if was_unsaved == true { last_before_save = operation }
    if not allowed.has(outcome) {
      expect outcome.printed.exit_code == 0  // Only a save that goes ahead can be let off.
      missed.push(operation)
    }

    operation += 1
  }

  // README.md's limit is the save's last instant, which is its rename and the look just before it.
  expect missed.filter(at => at != last_before_save and at != last_before_save - 1) == []
}

test "whenever another program changes the archive, no flakes are written over" with scenarios {
  set_time_limit(120s)
  change = each(Change.all)
  command = each("add top/here/current drawn", "resize top/here/current 1")
  with_archives_to_change(3, () => check_change(change, command))
}

// Unlike a small one, it's read a piece at a time, so it can be seen half old and half new.
test "a large archive that's copied over while it's checked isn't called damaged" with scenarios {
  set_time_limit(120s)
  command = each("add top/here/current drawn", "resize top/here/current 0")
  change = each(Change.copy_over, :copy_twin_over)
  with_archives_to_change(44_000, () => check_change(change, command))
}

test "links that move to and fro don't mix up two archives" with scenarios {
  set_time_limit(120s)
  command = each("add top/here/current drawn", "resize top/here/current 1")
  change = each(Change.move_link, :move_folder_link)
  with_archives_to_change(3, () => {
    allowed = [
      outcome_of(() => run_command(command)),
      outcome_of(() => {
        change.make()
        run_command(command)
      }),
      outcome_of(changed_meanwhile),
    ]

    expect allowed.has(outcome_of(() => simulate(only: [], () => {
      process = start_command(command)
      while process.exit_code() is none {
        change.make()
        _ = tasks.sleep(1ms * Sim.below(9))
        main_host().run_function(() => {
          point("top/here", "a")
          point("top/a/current", "winter")
        })

        _ = tasks.sleep(1ms * Sim.below(9))
      }

      finish(process)
    })))
  })
}

fn finish(process: HostProcess) -> CommandResult {
  exit_code = process.wait_for_exit(1h) else panic("nothing keeps it waiting")
  CommandResult { exit_code, stdout: process.stdout(), stderr: process.stderr() }
}

// What each command printed, and the archive afterwards.
data Overlap { printed: List<CommandResult>, saved: List<u8>? }

// Runs the commands one at a time in each order that begins with these, on a missing archive.
fn in_every_order(commands: [Str], order: [Int]) -> List<Overlap> {
  if order.size < commands.size {
    left = List.filled_by(commands.size, index => index).filter(index => not order.has(index))
    return left.flat_map(next => in_every_order(commands, order + [next]))
  }

  var printed = List.filled(commands.size, CommandResult {})
  for index in order { printed[index] = run_command(commands[index]) }
  saved = read_file_bytes("new")
  scenarios.remove_file("new")
  [Overlap { printed, saved }]
}

test "commands that overlap on a missing archive act as if they ran one at a time" with scenarios {
  set_time_limit(120s)
  commands = [
    "pack new -n 1 -r 1",
    each("pack new -n 2 -r 2", "add new drawn"),
    each("resize new 3", "add new drawn"),
    "add new drawn",
  ]

  with_archive(() => {
    write_file("drawn", "flake\n#")
    allowed = in_every_order(commands, [])
    printed = simulate(
      only: [],
      () => tasks.map_index(commands.size, index => run_command(commands[index])),
    )
    expect allowed.has(Overlap { printed, saved: read_file_bytes("new") })
  })
}

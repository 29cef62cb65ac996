// Adds drawings to archives.
import server/scenarios { CommandResult, read_file_bytes, run_command }
import ../main { add_drawings, failure, ranking_of, with_archive, with_machine }
import ./pictures { large_star, three_drawings, widened_porch_flake }

with scenarios

test "a collection grows by drawings of different sizes" {
  with_machine(() => {
    expect add_drawings("mine", three_drawings) == ranking_of([
      "   1      3           1      0            2  six mirrors",
      "   2      1           2      1            2  six mirrors",
      "   3      2           -      -            8  lopsided",
    ])

    untidy = "flake 1\r\n#.#\r\n\t.##.\r\n\r\n####.\r\n.##.\r\n#.#\r\nflake 1\r\n#"
    expect add_drawings("mine", untidy) == ranking_of([
      "   2      5           1      0            2  six mirrors",
      "   4      4           2      1            2  six mirrors",
    ])

    short_row = "flake 1\n # #\n# # #\n # #\n\nflake 2\n # #\n# #\n # #\n"
    expect add_drawings("mine", short_row)
      == failure(2, `"drawn": line 8: this row is too short: it needs 3 cells, not 2`)

    expect add_drawings("mine", large_star)
      == ranking_of(["   5      6           3      1            4  six mirrors"])
    expect run_command("rank mine") == ranking_of([
      "   1      3           1      0            4  six mirrors",
      "   2      5           1      0            4  six mirrors",
      "   3      1           3      1            4  six mirrors",
      "   4      4           3      1            4  six mirrors",
      "   5      6           3      1            4  six mirrors",
      "   6      2          16     21            4  six mirrors",
    ])

    expect run_command("unpack mine -f 2") == CommandResult { stdout: widened_porch_flake }
  })
}

test "drawings whose lines end in carriage returns are all added" {
  with_machine(() => {
    expect add_drawings("mine", "flake a\r#\rflake b\r.\rflake c\n#\n") == ranking_of([
      "   1      1           1      0            1  six mirrors",
      "   2      2           1      0            1  six mirrors",
      "   3      3           1      0            1  six mirrors",
    ])

    porch = "flake from the porch\r  # . #\r . # # .\r# # # # .\r . # # .\r  # . #\r"
    expect add_drawings("mine", porch)
      == ranking_of(["   4      4           2      1            1  six mirrors"])
    mixed = "flake d\r\r\n # .\r\n. # #\n\r . #\rflake e\r\n#\r"
    expect add_drawings("mine", mixed) == ranking_of([
      "   4      6           1      0            1  six mirrors",
      "   6      5           2      1            1  two mirrors at 30",
    ])

    expect add_drawings("mine", "flake f\r#\r\nflake g\n\r # #\r\n# #\r # #\r")
      == failure(2, `"drawn": line 6: this row is too short: it needs 3 cells, not 2`)
    expect add_drawings("mine", "flake h\n #\r#\n# # #\n # #\n")
      == failure(2, `"drawn": line 3: a new drawing has to begin here, with "flake"`)
    expect add_drawings("mine", "flake i\r # #\r# # #\r")
      == failure(2, `"drawn": line 3: the file ends before the drawing's last row`)

    speck = "  . . .\n . . . .\n. . # . .\n . . . .\n  . . .\n"
    kept = [
      "flake 1\n{speck}",
      "flake 2\n  . . .\n . . . .\n. . . . .\n . . . .\n  . . .\n",
      "flake 3\n{speck}",
      "flake 4\n  # . #\n . # # .\n# # # # .\n . # # .\n  # . #\n",
      "flake 5\n  . . .\n . # . .\n. . # # .\n . . # .\n  . . .\n",
      "flake 6\n{speck}",
    ]

    expect run_command("unpack mine") == CommandResult { stdout: kept.join("") }
  })
}

test "the same flakes make the same archive by pack, by one add or by many" {
  winter = "-s 3 -r {each(0, 1, 2, 11)}"
  with_machine(() => {
    packed = run_command("pack all -n 6 {winter}")
    expect add_drawings("one", run_command("unpack all").stdout) == packed
    expect run_command("pack many -n 2 {winter}").exit_code == 0
    for number in 3..=6 {
      expect add_drawings("many", run_command("unpack all -f {number}").stdout).exit_code == 0
    }

    expect read_file_bytes("one") == read_file_bytes("all")
    expect read_file_bytes("many") == read_file_bytes("all")
  })
}

test "bad drawings neither change an archive nor create one" {
  name = each("winter", "new")
  with_archive(() => {
    before = read_file_bytes(name)
    expect add_drawings(name, "flake 1\n#\nflake 2\n  . . .\n . # # .\n. # # # .\n . # # .\n")
      == failure(2, `"drawn": line 7: the file ends before the drawing's last row`)
    expect add_drawings(name, " \n") == failure(2, `"drawn": there's no drawing in it`)
    expect run_command("add {name} x") == failure(2, `"x": no such file or folder`)
    expect read_file_bytes(name) == before
  })
}

test "add exits with 2 for a folder, and with 3 for a failed save" {
  with_machine(() => {
    expect add_drawings(".", large_star).exit_code == 2
    expect add_drawings("no/x", large_star) == failure(3, `"no/x": no such file or folder`)
  })
}

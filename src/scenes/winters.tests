// Grows, packs, ranks and unpacks winters.
import server/scenarios { CommandResult, read_file_bytes, run_command }
import ../growth
import ../helpers { archive_of }
import ../main { failure, ranking_of, with_archive, with_machine }
import ./pictures { winter_22 }

with scenarios

test "a known winter is grown, packed, unpacked and replaced" {
  with_machine(() => {
    expect run_command("grow --flakes 6 --radius 9 --seed 22")
      == CommandResult { stdout: winter_22 }
    expect run_command("pack winter -n 6 -r 9 -s 22") == ranking_of([
      "   1      3           1      0            4  six mirrors",
      "   2      1           3      1            4  six mirrors",
      "   3      4           4      2            4  six mirrors",
      "   4      5           4      2            6  six turns",
      "   5      6           5      3            4  six mirrors",
      "   6      2           -      -           34  lopsided",
    ])

    expect run_command("resize winter 8") == failure(2, `"winter": flake 2 has ice beyond radius 8`)
    third = winter_22.lines()[40..60].join("\n") + "\n"
    expect run_command("unpack winter --flake 3") == CommandResult { stdout: third }
    expect run_command("pack winter --flakes 0") == ranking_of([])
    expect run_command("unpack winter --flake 1")
      == failure(2, "there's no flake 1: the archive has 0")
  })
}

test "rank prints from the archive what pack printed" {
  with_machine(() => {
    packed = run_command("pack other -n 20 -r 12")
    expect packed.exit_code == 0 and packed.stdout.lines().size == 21
    expect run_command("rank other") == packed
  })
}

test "unpack draws the flakes that were grown" {
  winter = "-n 8 -s 2 -r {each(0, 1, 2, 3, 15)}"
  with_machine(() => {
    expect run_command("pack winter {winter}").exit_code == 0
    grown = run_command("grow {winter}")
    expect grown.exit_code == 0 and grown.stdout.count("flake") == 8
    expect run_command("unpack winter") == grown
  })
}

test "unpack can draw one flake" {
  with_archive(() => {
    singles = [1, 2, 3].map(number => run_command("unpack winter --flake {number}").stdout)
    expect singles.join("") == run_command("unpack winter").stdout
    expect singles[1].starts_with("flake 2\n")
    expect run_command("unpack winter -f 0").exit_code == 2
    expect run_command("unpack winter -f {Int.max_value()}").exit_code == 2
    expect run_command("unpack winter -f 4") == failure(2, "there's no flake 4: the archive has 3")
  })
}

test "a winter without snow has an empty ranking" {
  with_archive(() => {
    expect run_command("pack winter -n 0") == ranking_of([])
    expect run_command("rank winter") == ranking_of([])
    expect run_command("unpack winter") == CommandResult {}
  })
}

test "a winter of several batches makes the archive that one batch would" {
  with_machine(() => {
    expect run_command("pack winter -n 1100 -r 3 -s 9").exit_code == 0
    flakes = List.filled_by(1100, index => growth.grow(9, index, 3))
    expect read_file_bytes("winter") == archive_of(flakes, 3)
  })
}

test "a wrong request exits with 2, and a failed save with 3" {
  with_machine(() => {
    expect run_command("rank x") == failure(2, `"x": no such file or folder`)
    for request in ["", "pack", "pack x -n -1", "pack x -r 65536", "pack x -r -1"] {
      expect run_command(request).exit_code == 2
    }

    expect run_command("pack no/x -n 1") == failure(3, `"no/x": no such file or folder`)
    expect run_command("pack no/x") == failure(3, `"no/x": no such file or folder`)
  })
}

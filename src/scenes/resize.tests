// Gives archives other radii.
import server/scenarios { CommandResult, read_file_bytes, run_command }
import ../main { add_drawings, failure, ranking_of, with_archive, with_machine }
import ./pictures { speck, three_of_radius_4, with_narrow_margin, with_wide_margin }

with scenarios

test "a collection that a margin of air has widened is narrowed, and widened again" {
  with_machine(() => {
    expect add_drawings("mine", three_of_radius_4 + with_wide_margin) == ranking_of([
      "   1      4           1      0            4  six mirrors",
      "   2      3           1      0            6  six turns",
      "   3      1           3      1            4  six mirrors",
      "   4      2          16     20            4  six mirrors",
    ])

    expect run_command("resize mine 4") == ranking_of([
      "   1      4           1      0            2  six mirrors",
      "   2      3           1      0            2  six turns",
      "   3      1           2      1            2  six mirrors",
      "   4      2           -      -            8  lopsided",
    ])

    expect run_command("unpack mine")
      == CommandResult { stdout: three_of_radius_4 + with_narrow_margin }
    at_40 = ranking_of([
      "   1      4           1      0           56  six mirrors",
      "   2      1           3      1           56  six mirrors",
      "   3      3          10      6           56  six mirrors",
      "   4      2          26     20           56  six mirrors",
    ])

    expect run_command("resize mine 40") == at_40
    saved = read_file_bytes("mine")
    expect run_command("resize mine 65536") is CommandResult { exit_code: 2, stdout: "", .. }
    expect run_command("resize mine 40") == at_40 and run_command("rank mine") == at_40
    expect read_file_bytes("mine") == saved
  })
}

test "an add takes the new radius as the archive's own, even if it has no flakes" {
  radius = each(0, 3, 12)
  with_machine(() => {
    expect run_command("pack winter -n 0 -r 6").exit_code == 0
    expect run_command("resize winter {radius}") == run_command("pack other -n 0 -r {radius}")
    expect add_drawings("winter", speck) == add_drawings("other", speck)
    expect read_file_bytes("winter") == read_file_bytes("other")
  })
}

test "a resize that would cut off ice is refused, and changes nothing" {
  with_machine(() => {
    expect add_drawings("mine", with_wide_margin + three_of_radius_4).exit_code == 0
    before = read_file_bytes("mine")
    expect run_command("resize mine 3") == failure(2, `"mine": flake 2 has ice beyond radius 3`)
    expect run_command("resize mine 0") == failure(2, `"mine": flake 1 has ice beyond radius 0`)
    expect read_file_bytes("mine") == before
  })
}

test "a wrong request neither resizes an archive nor creates one" {
  with_archive(() => {
    before = read_file_bytes("winter")
    for request in ["winter", "winter -1", "winter 7.5", "winter wide", "winter 7 8", ". 7"] {
      expect run_command("resize {request}") is CommandResult { exit_code: 2, stdout: "", .. }
    }

    expect run_command("resize missing 40") == failure(2, `"missing": no such file or folder`)
    expect read_file_bytes("winter") == before and read_file_bytes("missing") is none
  })
}

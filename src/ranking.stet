// Ranks an archive's flakes by the bytes that their flaws take.
import unicode
import ./archive { Archive }
import ./flaw_list
import ./symmetry { Symmetry }

pub data Entry {
  number: Int,  // the flake's place in the archive, from 1
  symmetry: Symmetry,
  flaw_count: Size,
  flaw_bytes: Size,
  wedge_bytes: Size,
}

// Lists the flakes from the nearest to perfect to the furthest.
pub fn rank(archive: Archive) -> List<Entry> {
  in_order(List.filled_by(archive.flakes.size, index => {
    folded = archive.flakes[index]
    Entry {
      number: index + 1,
      symmetry: folded.symmetry,
      flaw_count: folded.flaws.size,
      flaw_bytes: flaw_list.size(folded.flaws.size, archive.radius),
      wedge_bytes: folded.wedge.size,
    }
  }))
}

fn in_order(entries: [Entry]) -> List<Entry> {
  claim is_permutation(result, entries)

  // Among flakes with a symmetry, cheaper flaws come first.
  claim every i in 0..result.size {
    every j in i..result.size {
      if result[j].symmetry != :lopsided { result[i].flaw_bytes <= result[j].flaw_bytes }
    }
  }

  // A lopsided flake is stored whole and so has no flaws, but it outranks no symmetric one.
  claim every i in 0..result.size {
    every j in i..result.size {
      if result[i].symmetry == :lopsided { result[j].symmetry == :lopsided }
    }
  }

  entries.sorted_by(
    entry => (
      entry.symmetry == :lopsided,
      entry.flaw_bytes,
      -entry.symmetry.copies(),
      entry.flaw_count,
    )
  )
}

pub fn format(ranked: [Entry]) -> Text {
  var rows: List<List<Text>> = [["rank", "flake", "flaw bytes", "flaws", "wedge bytes", "symmetry"]]
  for index, entry in ranked {
    is_lopsided = entry.symmetry == :lopsided
    rows.push([
      "{index + 1}",
      "{entry.number}",
      if is_lopsided { "-" } else { "{entry.flaw_bytes}" },
      if is_lopsided { "-" } else { "{entry.flaw_count}" },
      "{entry.wedge_bytes}",
      entry.symmetry.title,
    ])
  }

  unicode.format_table(rows, [:right, :right, :right, :right, :right])
}

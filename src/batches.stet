// Deals out flakes in batches, for the cores to work on.
//
// A batch is some consecutive flakes that one core handles at a time. It takes three forms:
//
//   Batch                 which flakes they are
//   writing.PackedBatch   their records in memory, on the way into an archive
//   reading.StoredBatch   where their records are in an archive that has been checked
//
// Only reading.stet has pieces. A piece is as many whole records as one read of the file brings, so
// it's measured in bytes and not in flakes. A stored batch lies within one piece.
import cores

// The flakes at these indexes, which count from 0.
pub data Batch { first: Size, count: Size }

// No file has more bytes than this, so none has as many flakes.
pub const most_flakes: Size = 1 << 56

pub const all_flakes = Batch { first: 0, count: most_flakes }

// Runs `work` on each position in `0..count`, on all cores, and passes the results to `add` in
// order. Only a few are held at a time.
pub fn fold<Total: Owned, Made: Copy + Owned, E: Copy>(
  count: Size,
  take initial: Total,
  work: concurrent fn(Size) -> Made fails E,
  add: concurrent fn(edit Total, take Made) fails E,
) -> Total fails E {
  (total, _) = cores.fold_stream(
    Size(0),
    (edit dealt) => {
      if dealt == count { return none }
      dealt += 1
      Size(dealt - 1)
    },
    :in_order,
    initial,
    (take position) => work(position),
    add,
  )

  total
}

// Prints flakes as drawings, each under its number.
import ./failures { Failure }
import ./flake { Flake }
import ./grid { Radius }
import ./ordered_output
import ./output { print }
import ./painting { Painter }

pub data Numbered { first_number: Size, flakes: List<Flake> }

// Batches are painted on all cores, unless their flakes are so large that they're drawn a line at a
// time.
pub fn draw(
  radius: Radius,
  batch_count: Size,
  batch_at: concurrent fn(Size) -> Numbered fails Failure,
) {
  if Painter.of(radius) is some(painter) {
    ordered_output.run(batch_count, (position, edit pictures) => {
      batch = batch_at(position)
      painter.paint(edit pictures, batch.first_number, batch.flakes)
    }, print)

    return
  }

  var text = List<u8>()
  for position in 0..batch_count {
    batch = batch_at(position)
    for index, flake in batch.flakes {
      text.extend(painting.caption(batch.first_number + index))
      flake.draw(line => print_buffered(edit text, line))
    }
  }

  print(text)
}

// Adds to the text that's waiting, and prints it all once there's enough for a large write.
fn print_buffered(edit waiting: List<u8>, more: [u8]) {
  waiting.extend(more)
  if waiting.size >= 64 * 1024 {
    print(waiting)
    waiting.clear()
  }
}

// Which flakes to grow, as the options of `pack` and `grow` give it.
import cli
import ./batches { Batch }
import ./grid { Radius }

pub data Winter {
  flakes: Size = 100,   // how many flakes to grow
  radius: Radius = 40,  // rings of cells around each centre
  seed: u64 = 1,        // which winter to grow
}

pub Winter is cli.Cli {
  flakes as "-n --flakes", radius as "-r --radius", seed as "-s --seed"
}

pub fn Winter.batch_count(self, batch_size: Size) -> Size { @flakes.ceil_div(batch_size) }

pub fn Winter.batch(self, position: Size, batch_size: Size) -> Batch {
  first = position * batch_size
  Batch { first, count: min(batch_size, @flakes - first) }
}

// Deals out a winter's flakes in batches, for the cores to work on.

// The flakes at these indexes, which count from 0.
pub data Batch { first: Size, count: Size }

pub data Batches { first: Size = 0, end: Size, batch_size: Size } where batch_size > 0

pub fn Batches.next(edit self) -> Batch? {
  if @first >= @end { return none }
  batch = Batch { first: @first, count: min(@batch_size, @end - @first) }
  @first += batch.count
  batch
}

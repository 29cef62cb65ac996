// Makes pieces of output on all cores, and emits them in order.
//
// `cores.fold` could do this, but it makes each piece in new memory and emits it on any core. Here
// each core refills one buffer, which stays in its own cache, and waits for its turn to emit it.
import cores
import tasks

locked port Queue = Tickets { deal, is_serving, end_turn }

type Tickets { dealt: Size = 0, serving: Size = 0, turn_ended: tasks.Notify }

fn Tickets.deal(edit self) -> Size {
  @dealt += 1
  @dealt - 1
}

fn Tickets.is_serving(self, ticket: Size) -> Bool { @serving == ticket }

fn Tickets.end_turn(edit self) {
  @serving += 1
  @turn_ended.derive(@serving).wake_all()
}

// Calls `fill` with each position in `0..count` and an empty buffer, and then `emit` with the
// buffer. If either fails, no later piece is emitted.
pub fn run<E: Copy>(
  count: Size,
  fill: concurrent fn(Size, edit List<u8>) fails E,
  emit: concurrent fn([u8]) fails E,
) fails E {
  turn_ended = tasks.Notify.new()
  with Queue = Tickets { turn_ended } {
    cores.each(cores.count().clamp(1, max(count, 1)), _ => {
      var buffer = List<u8>()
      loop {
        ticket = Queue.deal()
        if ticket >= count { return }
        buffer.clear()
        fill(ticket, edit buffer)

        // The wait is only canceled when another core has failed.
        if not turn_ended.derive(ticket).wait_until(forever, () => Queue.is_serving(ticket)) {
          return
        }

        emit(buffer)
        Queue.end_turn()
      }
    })
  }
}

// Fills buffers of output on all cores, and emits them in order.
//
// `cores.fold` could do this, but it makes each result in new memory and emits it on any core. Here
// each core refills one buffer, which stays in its own cache. It takes a ticket for each fill, and
// emits the buffer when that ticket is served.
import cores
import tasks

locked port Queue = Tickets { deal, is_serving, serve_next }

type Tickets { dealt: Size = 0, serving: Size = 0, called: tasks.Notify }

fn Tickets.deal(edit self) -> Size {
  @dealt += 1
  @dealt - 1
}

fn Tickets.is_serving(self, ticket: Size) -> Bool { @serving == ticket }

fn Tickets.serve_next(edit self) {
  @serving += 1
  @called.derive(@serving).wake_all()
}

// Calls `fill` with each position in `0..count` and an empty buffer, and then `emit` with the
// buffer. If either fails, no later buffer is emitted.
pub fn run<E: Copy>(
  count: Size,
  fill: concurrent fn(Size, edit List<u8>) fails E,
  emit: concurrent fn([u8]) fails E,
) fails E {
  called = tasks.Notify.new()
  with Queue = Tickets { called } {
    cores.each(cores.count().clamp(1, max(count, 1)), _ => {
      var buffer = List<u8>()
      loop {
        ticket = Queue.deal()
        if ticket >= count { return }
        buffer.clear()
        fill(ticket, edit buffer)

        // The wait is only canceled when another core has failed.
        if not called.derive(ticket).wait_until(forever, () => Queue.is_serving(ticket)) { return }

        emit(buffer)
        Queue.serve_next()
      }
    })
  }
}

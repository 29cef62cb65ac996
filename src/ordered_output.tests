data Broken { position: Size }

locked port Page = Lines { add, written }

type Lines { text: List<u8> = [] }

fn Lines.add(edit self, more: [u8]) { @text.extend(more) }

fn Lines.written(self) -> List<u8> { @text }

// Each buffer gets its position. Earlier ones take longer, so that they're ready out of order.
fn write_digits(count: Size, bad_fill: Size? = none, bad_emit: Size? = none) {
  run(
    count,
    (position, edit buffer) => {
      _ = tasks.sleep(1ms * (count - position))
      if position == bad_fill { fail Broken { position } }
      buffer.extend("{position}")
    },
    buffer => {
      if bad_emit is some(position) and buffer == "{position}".bytes { fail Broken { position } }
      Page.add(buffer)
    },
  )
}

test "cores that run at once emit their buffers in order" with Page = Lines {} {
  count = each(0, 1, 9)
  simulate(only: [], () => write_digits(count))
  expect Page.written() == "012345678".bytes[..count]
}

test "a failure stops every core, and nothing after it is emitted" with Page = Lines {} {
  simulate(only: [], () => {
    expect write_digits(9, bad_emit: 5) fails Broken { position: 5 }
  })

  expect Page.written() == "01234".bytes
}

test "so does a buffer that can't be filled" with Page = Lines {} {
  simulate(only: [], () => {
    expect write_digits(9, bad_fill: 5) fails Broken { position: 5 }
  })

  expect "01234".bytes.starts_with(Page.written())
}

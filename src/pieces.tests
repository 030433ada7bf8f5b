type Page { text: Text = "" }

fn Page.add(edit self, bytes: [u8]) { @text.add(bytes.utf8_lossy()) }
fn Page.contents(self) -> Text { @text }

locked port Printed = Page { add, contents }

data DiskFull {}

fn numbers_below(count: Size) -> Text { List.filled_by(count, number => "{number} ").join("") }

// A slow write makes the other cores run out of buffers.
fn write_numbers(count: Size, failing_at: Int) {
  Writer().write_in_order(
    count,
    (number, edit buffer) => buffer.add("{number} "),
    bytes => {
      if bytes == "2 " { _ = tasks.sleep(1s) }
      if bytes == "{failing_at} " { fail DiskFull {} }
      Printed.add(bytes)
    },
  )
}

test "pieces are written in order, however the cores interleave" with Printed = Page {} {
  count = each(0, 1, 30)
  simulate(only: [], () => write_numbers(count, failing_at: -1))
  expect Printed.contents() == numbers_below(count)
}

test "nothing is written after a write has failed" with Printed = Page {} {
  simulate(only: [], () => { expect write_numbers(30, failing_at: 4) fails DiskFull {} })
  expect Printed.contents() == numbers_below(4)
}

test "each chore is done once, however few pieces there are" with Printed = Page {} {
  simulate(
    only: [],
    () => Writer().write_beside_chores(
      each(0, 9),
      (_, edit _) => {},
      _ => {},
      5,
      number => Printed.add("{number} "),
    ),
  )
  expect Printed.contents().words().list().sorted() == ["0", "1", "2", "3", "4"]
}

test "pieces that are filled in reverse are still handed back in order" {
  var schedule = Schedule {
    count: 3,
    filled: List.filled(buffers_per_core, none),
    spare: [List.filled(buffers_per_core, Buffer())],
    is_waiting: [false],
  }

  var started = List<Piece>(), written = List<Size>()
  while schedule.next_job(0) is some(:fill(piece)) { started.push(piece) }
  for piece in reverse started {
    var due = schedule.finish_filling(piece)
    while take due is some(ready) {
      written.push(ready.number)
      due = schedule.finish_writing(ready)
    }
  }

  expect written == [0, 1, 2]
}

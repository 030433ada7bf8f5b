fn lines_of(texts: [Text]) -> Lines {
  var starts: List<Size> = [0]
  for at, text in texts { starts.push(starts[at] + text.size) }
  Lines(texts.join("").into_bytes(), starts)
}

fn digits(size: Size) -> Text { "123456789".repeat(size / 9 + 1).first_bytes(size) }

test "rows of every size come out whole, whether or not long lines are rare" {
  texts = List.filled_by(300, size => digits(size)) + List.filled(each(0, 7000), Text("short"))
  widest = each(cell_room - 1, cell_room)
  start = "s".repeat(each(0, 1, cell_room, cell_room + 1))
  cells = Cells(List.filled_by(widest + 1, size => "c".repeat(size)))
  var out = Buffer(), expected = ""
  choices = List.filled_by(299, row => u8(row % (widest + 1)))
  (numbers, backward) =
    (List.filled_by(299, row => Cell("{row}.")), List.filled_by(299, row => u32(299 - row)))
  for row, choice in choices { expected.add("{start}{"c".repeat(choice)}{texts[row + 1]}") }
  for row, choice in choices {
    expected.add("{start}{row}.{"c".repeat(choice)}{texts[299 - row]}")
  }

  lines = lines_of(texts)
  rows = Rows { start, cells, choices, lines }

  // The buffer only has to grow the first time.
  for _ in 0..2 {
    out.clear()
    out.add_rows(rows, first_line: 1)
    out.add_numbered_rows(rows, numbers, backward, coming: backward)
    expect out.contents() == expected
  }
}

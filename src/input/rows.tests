import ./sheet

data Pair { a: Text, b: Text }

Pair is csv.Csv

fn scanned(text: Str) -> List<Pair>? {
  var pairs = List<Pair>()
  each_in_file(text, ["a", "b"], row => pairs.push(Pair { a: row[0], b: row[1] })) catch _ {
    return none
  }

  pairs
}

fn read_by_library(text: Str) -> List<Pair>? {
  var pairs = List<Pair>()
  sheet.each_row<Pair>(text, (pair, _) => pairs.push(pair)) catch _ { return none }
  pairs
}

const tokens: List<Text> = [",", "\"", "\n", "\r", " ", "中"]

test "the scanner accepts just what the library does, and finds the same cells" {
  set_time_limit(120s)
  for length in 0..=5 {
    for digits in 0..tokens.size.pow(length) {
      run = List.filled_by(length, place => tokens[digits / tokens.size.pow(place) % tokens.size])
      text = "b,a\n{run.join("")}"
      expect scanned(text) == read_by_library(text)
    }
  }
}

test "a row may fall anywhere in a block" {
  for offset in 0..140 {
    text = "\u{feff}B,note, A\r\n{"x".repeat(offset)},,y\r\n\" \"\"1,\r\n2\"\"\",\"\",\tz \r\n\r\n,\u{200b},\n3,,\"4\""
    expect scanned(text) is not none and scanned(text) == read_by_library(text)
  }
}

test "it gives up on headings that are missing or repeated" {
  expect scanned(each("", "a\n", "a,b,A\n1,2,3\n", "a,\"b\n")) is none
}

test "no row is lost after very long headings" {
  expect scanned("a,b,{"c".repeat(5000)}\n1,2,3\n") is none
}

import printf
import unicode
import ./plain

// The libraries leave an ordinary name as it is, alone or beside others.
fn expect_shortcuts_hold(name: Str) {
  width = ordinary_width(name) else return
  expect name.lower_ascii() == unicode.name_key(name) and name == printf.replace_control_chars(name)
  expect plain.table_lines([[name], ["1", name, name, ""]], :csv)
    == ["{name}\n", "1,{name},{name},\n"]
  expect plain.table_lines([[name, "x"], ["", "x"]], :text)
    == ["{name}  x\n", "{" ".repeat(width)}  x\n"]
}

test "most names in Chinese or English are ordinary" {
  expect ordinary_width("St. John's (North-East)") == 23
  expect ordinary_width("数学（中外合作、A班）") == 21
  expect not is_ordinary("") and not is_ordinary("=A1") and not is_ordinary("Café")
}

test "the shortcuts hold for each character" {
  set_time_limit(120s)
  for code in u32(0)..0x1_0100 {
    character = Char.of(code) else continue
    expect_shortcuts_hold("{character}")
    if not is_ordinary("{character}") { expect_shortcuts_hold("a{character}") }
  }
}

test "the shortcuts hold for each short run of characters" {
  set_time_limit(120s)
  characters = "ID1e -&'()./:_中（".char_list()
  for a in characters {
    for b in characters {
      for c in characters {
        expect_shortcuts_hold("{a}{b}{c}")
        for start in ["a", "1"] { expect_shortcuts_hold("{start}{a}{b}{c}") }
      }
    }
  }
}

// Makes up the files of a season, with the odd names and habits that real ones have.
import random { Rng }
import ./catalog { Catalog }
import ./input/history_file
import ./input/program_file
import ./input/student_file
import ./input/wish_file
import ./plain
import ./roster { Group }
import ./wishes { Directory }

pub data Season { programs: Text, history: Text, students: Text, wishes: Text = no_wishes }

const no_wishes = "student,wants,avoids\n"

pub fn Season.has_wishes(self) -> Bool { @wishes != no_wishes }

pub const odd_names: List<Text> = [
  "Ann",
  "Harbor Tech",
  "北京大学",
  "李 Wei",
  "ID",
  "007",
  "a-b",
  "a - c",
  "=1+1",
  "-5",
  "a@b",
  "(x)",
  "Bo, Jr",
  "say \"hi\"",
  "a;b",
  "two\nlines",
  "two\r\nrows",
  "tab\tbed",
  "\u{1b}[0m",
  "É",
  "E\u{301}",
  "Straße",
  "\u{3000}wide",
  "\u{200e}",
  "\u{feff}mark",
  "＝",
  "中（文）",
  "😀",
  "🇨🇳",
  "\u{2000b}",
  "a name that is a good deal longer than any of the blocks that names are copied in, and then some more",
]

const subjects: List<Text> = ["physics", "Physics ", "化学", "biology", "ÉCO", "art"]

const fields: List<Text> = [
  "law", "law", " LAW", "law", "医学", "医学", "art", "Café", "civil works",
]

const requirements: List<Text> = [
  "",
  "",
  "physics",
  "physics;化学",
  "化学|biology",
  "biology; physics | éco;",
  "physics;physics;latin",
]

fn one_of(edit rng: Rng, choices: [Text]) -> Text { choices[rng.below(choices.size)] }

fn some_of(edit rng: Rng, choices: [Text], most: Int) -> Text {
  List.filled_by(rng.below(most + 1), _ => one_of(edit rng, choices)).join(";")
}

// The number keeps it apart from other names.
fn name(edit rng: Rng, number: Int) -> Text {
  if rng.below(2) == 0 { "N{number}" } else { "{one_of(edit rng, odd_names)}{number}号" }
}

fn row(edit rng: Rng, cells: [Text]) -> Text {
  written = cells.map(cell => {
    padded = if rng.below(20) == 0 { " {cell}\t" } else { Text(cell) }
    needs_quotes = cell.bytes.any(byte => byte is ',' | '"' | '\n') or rng.below(20) == 0
    if needs_quotes { "\"{padded.replace("\"", "\"\"")}\"" } else { padded }
  })

  cleared = ",".repeat(cells.size - 1)
  written.join(",") + one_of(edit rng, ["\n", "\n", "\r\n", "\r\n", "\n\r\n", "\n{cleared}\n"])
}

pub fn Season.new(seed: u64, program_count: Int, student_count: Int) -> Season {
  var rng = random.new(seed)
  var programs = "\u{feff}Code,university, name,field,seats,requires\n"
  var history = "year,code,note,cutoff,seats\r\n", students = "rank,interests,subjects,student\n"
  span = [50, 2000, 100_000][rng.below(3)]
  for number in 0..program_count {
    code = name(edit rng, number)
    field = if rng.below(30) == 0 {
      "rare {rng.below(3 + number / 50)}"
    } else {
      one_of(edit rng, fields)
    }

    programs.add(row(edit rng, [
      code,
      one_of(edit rng, odd_names),
      one_of(edit rng, odd_names),
      field,
      "{8 + rng.below(5)}",
      one_of(edit rng, requirements),
    ]))

    (level, noise) = (1000 + rng.below(span), [1, 5, 20, 200][rng.below(4)])
    for year in 2020..2027 {
      if number > 0 and (number % 7 == 3 or rng.below(6) == 0) { continue }
      cutoff = level + rng.below(level * noise / 100)
      history.add(row(edit rng, ["{year}", code.lower_ascii(), "", "{cutoff}", "10"]))
    }
  }

  interests = fields + ["", "lwa", "rare 1", "rare 30", "rare 40"]
  for number in 0..student_count {
    rank = [1, 2_000_000_000].get(rng.below(40)) else (700 + rng.below(1000 + span * 3 / 2))
    students.add(row(edit rng, [
      "{rank}",
      some_of(edit rng, interests, 5),
      some_of(edit rng, subjects, 5),
      name(edit rng, number),
    ]))
  }

  Season { programs, history, students }
}

pub fn Season.catalog(self) -> Catalog {
  var all = program_file.read_programs(@programs)
  _ = history_file.add_history(edit all, @history, 2027)
  Catalog(all)
}

// Most of the students get a row, in another order. Their wishes are often among the programs near
// their rank, since those are the ones that a list would have had anyway.
pub fn Season.with_wishes(self, seed: u64) -> Season {
  var rng = random.new(seed)
  var wishes = "avoids,student,wants\n"
  var all = plain.read_students(@students)
  rng.shuffle(edit all)
  entries = @catalog().entries
  for student in all {
    if rng.below(6) == 0 { continue }
    near = entries.partition_point(entry => entry.forecast.cutoff < student.rank)
    spread = [2, 10, entries.size][rng.below(3)]
    programs =
      entries[max(0, near - spread)..min(near + spread, entries.size)].map(entry => entry.program)
    codes = programs.map(program => program.code)
    names = programs.flat_map(program => [program.code, program.university, program.field])
    wishes.add(row(edit rng, [
      some_entries(edit rng, names, [0, 2, 8][rng.below(3)]),
      student.name.upper_ascii(),
      some_entries(edit rng, codes, [0, 3, 12, 60][rng.below(4)]),
    ]))
  }

  Season { ..self, wishes }
}

// A name with a semicolon can't be an entry.
fn some_entries(edit rng: Rng, choices: [Text], most: Int) -> Text {
  some_of(edit rng, choices.filter(choice => not choice.has(';')) + [" "], most)
}

pub fn Season.groups(self, known: Catalog, group_size: Size) -> List<Group> {
  var groups = student_file.plain_read_students(@students, group_size)
  wish_file.add_wishes(edit groups, @wishes, Directory(known))
  groups
}

// One character is added, or replaces up to two others, or those are just dropped.
pub fn damaged(text: Str, edit rng: Rng) -> Text {
  at = rng.below(text.char_count())
  added =
    ["", ",", "\"", "\n", "\r", " ", "0", "1", "-", ";", "|", "\u{feff}", "\u{3000}"][rng.below(13)]
  "{text.first_chars(at)}{added}{text.trim_prefix(text.first_chars(at + rng.below(3)))}"
}

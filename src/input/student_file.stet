// Reads the students file. It's scanned quickly, and only read in the plain way if that gives up,
// as it does at any mistake.
import csv
import unicode
import ../ranks { Rank }
import ../roster { Builder, Group }
import ./dividing
import ./repeats { Fingerprints }
import ./rows { Columns, GaveUp }
import ./sheet { BadInput, Name }

data StudentRow { student: Name, rank: Rank, subjects: Text, interests: Text }

StudentRow is csv.Csv

// A group is planned in one sweep, which pays for itself with several thousand students.
pub const usual_group_bytes = 512 * 1024
const plain_group_size = 8192

// For a file that's already in memory.
pub fn read_students(text: Str) -> List<Group> {
  scan_text(text, usual_group_bytes) catch _ { plain_read_students(text, plain_group_size) }
}

fn scan_text(text: Str, group_bytes: Size) -> List<Group> {
  (groups, _) = scan_students(
    group_bytes,
    (start, size) => copy text.bytes[start..].first_items(size),
    other_work: () => (),  // There's nothing else to do meanwhile.
  )

  groups
}

// Scans the students on all cores, with a group for about every `group_bytes` of the file.
// `read_at` and `other_work` are as for `dividing.scan_parts`.
pub fn scan_students<T: Copy + Owned>(
  group_bytes: Size,
  read_at: concurrent fn(Size, Size) -> List<u8> fails GaveUp,
  other_work: pure fn() -> T,
) -> (List<Group>, T) {
  heading_row = dividing.whole_rows(0, 1, read_at)
  columns =
    Columns(heading_row.utf8() else fail GaveUp {}, ["student", "rank", "subjects", "interests"])
  (parts, other) = dividing.scan_parts(
    heading_row.size,
    group_bytes,
    read_at,
    bytes => scan_group(bytes.utf8() else fail GaveUp {}, columns),
    other_work,
  )

  var groups = List<Group>(), names = List<Fingerprints>()
  for (group, fingerprints) in take parts {
    groups.push(group)
    names.push(fingerprints)
  }

  if repeats.has_repeat(names) { fail GaveUp {} }
  (groups, other)
}

simd fn scan_group(text: Str, columns: Columns<4>) -> (Group, Fingerprints) {
  var builder = Builder(), fingerprints = List<u64>(), scratch = List<u8>()
  columns.each_row(text, row => {
    [name, rank, subjects, interests] = row
    builder.add(
      rows.name(name),
      Rank.of(rows.number(rank)) else fail GaveUp {},
      subjects,
      interests,
    )
    fingerprints.push(repeats.fingerprint(name, edit scratch))
  })

  (builder.finish(), Fingerprints(fingerprints))
}

// For a file that `scan_students` has given up on.
pub fn plain_read_students(text: Str, group_size: Size) -> List<Group> {
  var groups = List<Group>(), builder = Builder(), keys = Set<Text>()
  sheet.each_row<StudentRow>(text, (row, line) => {
    if not keys.add(unicode.name_key(row.student)) {
      fail BadInput { line, problem: "student {row.student} is listed twice" }
    }

    builder.add(row.student, row.rank, row.subjects, row.interests)
    if keys.size % group_size == 0 or builder.is_full() {
      groups.push(replace(edit builder, Builder()).finish())
    }
  })

  groups + [builder.finish()]
}

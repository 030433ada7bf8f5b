// Reads the students file. It's scanned quickly, and only read in the plain way if that gives up,
// as it does at any mistake.
import cores
import csv
import unicode
import csv/split
import ../ranks { Rank }
import ../roster { Builder, Group }
import ./repeats { Fingerprints }
import ./rows { Columns, GaveUp }
import ./sheet { BadInput, Name }

data StudentRow { student: Name, rank: Rank, subjects: Text, interests: Text }

StudentRow is csv.Csv

type Job = other | scan(start: Size, List<u8>)
type Finished<T> = other(T) | scanned(start: Size, Group, Fingerprints)

type Progress<T> {
  other: T? = none,
  groups: List<(Size, Group)> = [],
  names: List<Fingerprints> = [],
}

// Scans the students on all cores, about `group_bytes` of the file at a time, so that it's never
// all in memory. `read_at` returns that many bytes from an offset, or fewer at the end. One of the
// cores first runs `other_work`, whose result is returned too.
pub fn scan_students<T: Copy + Owned>(
  group_bytes: Size,
  read_at: concurrent fn(Size, Size) -> List<u8> fails GaveUp,
  other_work: pure fn() -> T,
) -> (List<Group>, T) {
  heading_row = whole_rows(0, 1, read_at)
  columns =
    Columns(heading_row.utf8() else fail GaveUp {}, ["student", "rank", "subjects", "interests"])

  first_offset: Size? = none
  (progress, _) = cores.fold_stream(
    first_offset,
    (edit offset) => {
      start = offset else {
        offset = heading_row.size
        return some(Job.other)
      }

      bytes = whole_rows(start, group_bytes, read_at)
      offset = start + bytes.size
      if bytes.is_empty() { none } else { some(Job.scan(start, bytes)) }
    },
    :any_order,
    Progress<T> {},
    (take job) => match job {
      :other => Finished<T>.other(other_work())
      :scan(start, bytes) => {
        (group, fingerprints) = scan_group(bytes.utf8() else fail GaveUp {}, columns)
        :scanned(start, group, fingerprints)
      }
    },
    (edit so_far, take finished) => match take finished {
      :other(result) => so_far.other = result
      :scanned(start, group, fingerprints) => {
        so_far.groups.push((start, group))
        so_far.names.push(fingerprints)
      }
    },
  )

  if repeats.has_repeat(progress.names) { fail GaveUp {} }
  var groups = List<Group>()
  for (_, group) in (take progress.groups).sorted_by(each => each.0) { groups.push(group) }
  (groups, take progress.other else panic("the other work was the first job"))
}

// Returns the rows from `start` up to the first that ends over `size` bytes on.
fn whole_rows(
  start: Size,
  size: Size,
  read_at: fn(Size, Size) -> List<u8> fails GaveUp,
) -> List<u8> {
  var asked = size + 1024
  loop {
    var bytes = read_at(start, asked)
    if split.split_offsets(bytes, size).first() is some(end) {
      bytes.truncate(end)
      return bytes
    }

    if bytes.size < asked { return bytes }
    asked *= 2
  }
}

simd fn scan_group(text: Str, columns: Columns<4>) -> (Group, Fingerprints) {
  var builder = Builder(), fingerprints = List<u64>(), scratch = List<u8>()
  columns.each_row(text, row => {
    [name, rank, subjects, interests] = row
    builder.add(
      rows.name(name),
      Rank.of(rows.number(rank)) else fail GaveUp {},
      subjects,
      interests,
    )
    fingerprints.push(repeats.fingerprint(name, edit scratch))
  })

  (builder.finish(), Fingerprints(fingerprints))
}

// For a file that `scan_students` has given up on.
pub fn plain_read_students(text: Str, group_size: Size) -> List<Group> {
  var groups = List<Group>(), builder = Builder(), keys = Set<Text>()
  sheet.each_row<StudentRow>(text, (row, line) => {
    if not keys.add(unicode.name_key(row.student)) {
      fail BadInput { line, problem: "student {row.student} is listed twice" }
    }

    builder.add(row.student, row.rank, row.subjects, row.interests)
    if keys.size % group_size == 0 or builder.is_full() {
      groups.push(replace(edit builder, Builder()).finish())
    }
  })

  groups + [builder.finish()]
}

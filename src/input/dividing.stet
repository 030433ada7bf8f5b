// Divides a CSV file among the cores, a part at a time, so that it's never all in memory.
import cores
import csv/split
import ./rows { GaveUp }

type Job = other | scan(start: Size, List<u8>)
type Finished<R, T> = other(T) | scanned(start: Size, R)
type Progress<R, T> { other: T? = none, parts: List<(Size, R)> = [] }

// Runs `scan` on the whole rows from `first_byte` on, about `part_bytes` at a time, and returns its
// results in the file's order. `read_at` returns that many bytes from an offset, or fewer at the
// end. One of the cores first runs `other_work`, whose result is returned too.
pub fn scan_parts<R: Copy + Owned, T: Copy + Owned>(
  first_byte: Size,
  part_bytes: Size,
  read_at: concurrent fn(Size, Size) -> List<u8> fails GaveUp,
  scan: pure fn([u8]) -> R fails GaveUp,
  other_work: pure fn() -> T,
) -> (List<R>, T) {
  no_offset: Size? = none  // There's none until the other work has been handed out.
  (progress, _) = cores.fold_stream(
    no_offset,
    (edit offset) => {
      start = offset else {
        offset = first_byte
        return some(Job.other)
      }

      bytes = whole_rows(start, part_bytes, read_at)
      offset = start + bytes.size
      if bytes.is_empty() { none } else { some(Job.scan(start, bytes)) }
    },
    :any_order,
    Progress<R, T> {},
    (take job) => match job {
      :other => Finished<R, T>.other(other_work())
      :scan(start, bytes) => :scanned(start, scan(bytes))
    },
    (edit so_far, take finished) => match take finished {
      :other(result) => so_far.other = result
      :scanned(start, part) => so_far.parts.push((start, part))
    },
  )

  var by_start = take progress.parts, parts = List<R>()
  by_start.sort_by(each => each.0)
  for (_, part) in take by_start { parts.push(part) }
  (parts, take progress.other else panic("the other work was the first job"))
}

// Returns the rows from `start` up to the first that ends over `size` bytes on.
pub fn whole_rows(
  start: Size,
  size: Size,
  read_at: fn(Size, Size) -> List<u8> fails GaveUp,
) -> List<u8> {
  var asked = size + 1024
  loop {
    var bytes = read_at(start, asked)
    if split.split_offsets(bytes, size).first() is some(end) {
      bytes.truncate(end)
      return bytes
    }

    if bytes.size < asked { return bytes }
    asked *= 2
  }
}

// The students, packed into about 20 bytes each.
import leb128
import unicode
import ./ranks { Rank }
import ./students { Keyword, Student, keywords }

// Students who are next to each other in their file. Groups are read and planned independently.
pub type Group {
  pub readonly ranks: List<u32> = [],

  // Each of these is in order of first appearance.
  pub readonly subjects: Set<Keyword> = Set(),
  pub readonly subject_sets: Set<List<Keyword>> = Set(),
  pub readonly fields: Set<Keyword> = Set(),

  // A record has a position in `subject_sets`, the size in bytes of the interests, a position in
  // `fields` for each interest, and then the name. The numbers are in LEB128.
  records: List<u8> = [],
  starts: List<u32> = [],
}

// One student of a group. `subject_set` is a position in its `subject_sets`.
pub type Member {
  pub readonly name: [u8],
  pub readonly rank: Rank,
  pub readonly subject_set: Size,
  interests: [u8],
}

pub fn Group.size(self) -> Size { @ranks.size }

pub inline fn Group.member(self, number: Size) -> Member {
  end = if number + 1 < @starts.size { Int(@starts[number + 1]) } else { @records.size }
  var at = Int(@starts[number])
  subject_set = read_number(@records, edit at)
  interests_size = read_number(@records, edit at)
  Member {
    name: @records[at + interests_size..end],
    rank: @ranks[number],
    subject_set,
    interests: @records[at..at + interests_size],
  }
}

pub inline fn Group.prefetch(self, number: Size) { @records.prefetch(@starts[number]) }

// The same student, with their own copies of everything. Their subjects are in alphabetical order.
pub fn Group.student(self, number: Size) -> Student {
  member = @member(number)
  var interests = List<Keyword>()
  member.each_interest(field => interests.push(@fields.key_at(field)))
  subjects = @subject_sets.key_at(member.subject_set)
  Student { name: member.name.utf8_lossy(), rank: member.rank, subjects, interests }
}

pub fn Member.has_interests(self) -> Bool { not @interests.is_empty() }

// Passes the position of each interest in the group's `fields`.
pub inline fn Member.each_interest(self, handle: fn(Size)) {
  var at = 0
  while at < @interests.size { handle(read_number(@interests, edit at)) }
}

inline fn read_number(bytes: [u8], edit at: Int) -> Size {
  first = bytes[at]
  if first < 0x80 {
    at += 1
    return first
  }

  Int(leb128.read(bytes, edit at) else panic("a record has only whole numbers"))
}

// It remembers each spelling that it has met, since a few of them come up again and again.
pub type Builder {
  group: Group = Group {},
  subject_set_by_cell: Map<Text, Size> = Map(),
  field_by_word: Map<Text, Size?> = Map(),  // A blank word is no field.
  interests: List<u8> = [],
}

pub fn Builder.new() -> Builder { Builder {} }

// Once a group is full, the next record's start wouldn't fit in `starts`.
pub fn Builder.is_full(self) -> Bool { @group.records.size > u32.max_value() }

// `subjects` and `interests` are cells of the students' file.
pub inline fn Builder.add(edit self, name: Str, rank: Rank, subjects: Str, interests: Str) {
  require not @is_full()

  subject_set = @subject_set_by_cell.get(subjects) else @learn_subjects(subjects)
  @interests.clear()
  for word in interests.split(';') {
    field = @field_by_word.get(word) else @learn_field(word)
    if field is some(number) { leb128.put(edit @interests, u64(number)) }
  }

  @group.ranks.push(u32(rank))
  @group.starts.push(u32(@group.records.size))
  leb128.put(edit @group.records, u64(subject_set))
  leb128.put(edit @group.records, u64(@interests.size))
  @group.records.extend(@interests)
  @group.records.extend(name)
}

fn Builder.learn_subjects(edit self, cell: Str) -> Size {
  subjects = keywords(cell)
  @group.subjects.extend(subjects)
  number = position_in(edit @group.subject_sets, subjects.sorted())
  @subject_set_by_cell[cell] = number
  number
}

fn Builder.learn_field(edit self, word: Str) -> Size? {
  field = unicode.name_key(word)
  number: Size? = if field.is_empty() { none } else { position_in(edit @group.fields, field) }
  @field_by_word[word] = number
  number
}

// Adds the key if it's new.
fn position_in<K: Key + Copy + Owned>(edit set: Set<K>, key: read K) -> Size {
  set.add(key)
  set.position(key) else panic("it was just added")
}

pub fn Builder.finish(take self) -> Group {
  var group = take @group
  group.ranks.shrink_to_fit()
  group.records.shrink_to_fit()
  group.starts.shrink_to_fit()
  group
}

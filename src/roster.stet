// The students, packed into about 20 bytes each.
import leb128
import unicode
import ./keywords { Keyword, keywords }
import ./ranks { Rank, max_rank }
import ./wishes { Wishes, no_wishes }

// A student as they were added to a group. `interests` is packed as in a record.
pub spec data Listing { name: List<u8>, rank: Int, subject_set: u64, interests: List<u8> }

spec fn Listing.record(self) -> [u8] {
  leb128.encoding(@subject_set) + leb128.encoding(@interests.size) + @interests + @name
}

spec fn is_packed(listings: [Listing], records: [u8], starts: [u32]) -> Bool {
  starts.size == listings.size and every number, listing in listings {
    end = if number + 1 < starts.size { Int(starts[number + 1]) } else { records.size }
    starts[number] <= end <= records.size and records[starts[number]..end] == listing.record()
  }
}

// Students who are next to each other in their file. Groups are read and planned independently.
pub type Group {
  pub readonly listings: ProofOnly<List<Listing>> = proof_only([]),
  pub readonly ranks: List<u32> = [],

  // Each of these is in order of first appearance.
  pub readonly subjects: Set<Keyword> = Set(),
  pub readonly subject_sets: Set<List<Keyword>> = Set(),
  pub readonly fields: Set<Keyword> = Set(),

  // By a student's number. It ends with the last student who has a row in the wishes file.
  wishes: List<Wishes> = [],

  // A record has a position in `subject_sets`, the size in bytes of the interests, a position in
  // `fields` for each interest, and then the name. The numbers are in LEB128.
  records: List<u8> = [],
  starts: List<u32> = [],
}
  claim is_packed(@listings, @records, @starts)
  claim @ranks.size == @listings.size
  claim every number, listing in @listings {
    @ranks[number] == listing.rank and 1 <= listing.rank <= max_rank
  }
  claim every listing in @listings { listing.subject_set < @subject_sets.size }

pub spec fn Group.subjects_of(self, number: Int) -> [Keyword] {
  require 0 <= number < @listings.size

  @subject_sets.key_at(Int(@listings[number].subject_set))
}

pub spec fn Group.has_at(self, number: Int, member: Member) -> Bool {
  0 <= number < @listings.size
    and member.name == @listings[number].name
    and member.rank == @listings[number].rank
    and member.subject_set == @listings[number].subject_set
}

// One student of a group. `subject_set` is a position in its `subject_sets`.
pub type Member {
  pub readonly name: [u8],
  pub readonly rank: Rank,
  pub readonly subject_set: Size,
  interests: [u8],
}

pub fn Group.size(self) -> Size { @ranks.size }

pub inline fn Group.member(self, number: Size) -> Member {
  claim @has_at(number, result)

  end = if number + 1 < @starts.size { Int(@starts[number + 1]) } else { @records.size }
  var at = Int(@starts[number])
  subject_set = read_number(@records, edit at)
  interests_size = read_number(@records, edit at)
  Member {
    name: @records[at + interests_size..end],
    rank: @ranks[number],
    subject_set,
    interests: @records[at..at + interests_size],
  }
}

pub inline fn Group.wishes_of(self, number: Size) -> read Wishes {
  @wishes.get(number) else no_wishes
}

pub fn Group.set_wishes(edit self, number: Size, take given: Wishes) {
  claim identical(@wishes_of(number), old given)
  claim every other: Size {
    other == number or identical(@wishes_of(other), (old self).wishes_of(other))
  }

  @wishes.grow_to(number + 1, no_wishes)
  @wishes[number] = given
}

pub inline fn Group.prefetch(self, number: Size) { @records.prefetch(@starts[number]) }

pub fn Member.has_interests(self) -> Bool { not @interests.is_empty() }

// Passes the position of each interest in the group's `fields`.
pub inline fn Member.each_interest(self, handle: fn(Size)) {
  var at = 0
  while at < @interests.size { handle(read_number(@interests, edit at)) }
}

inline fn read_number(bytes: [u8], edit at: Int) -> Size {
  claim 0 <= old at < bytes.size
    and result == leb128.first(bytes[old at..])
    and at == old at + leb128.end(bytes[old at..], 0)

  first = bytes[at]
  if first < 0x80 {
    at += 1
    return first
  }

  Int(leb128.read(bytes, edit at) else panic("a record has only whole numbers"))
}

// It remembers each spelling that it has met, since a few of them come up again and again.
pub type Builder {
  pub readonly group: Group = Group {},
  subject_set_by_cell: Map<Text, Size> = Map(),
  field_by_word: Map<Text, Size?> = Map(),  // A blank word is no field.
  interests: List<u8> = [],
}
  claim every cell, number in @subject_set_by_cell { is_set_of(@group.subject_sets, number, cell) }

spec fn is_set_of(sets: Set<List<Keyword>>, number: Int, cell: Str) -> Bool {
  0 <= number < sets.size and is_permutation(sets.key_at(number), keywords(cell))
}

spec fn is_start_of(earlier: Set<List<Keyword>>, sets: Set<List<Keyword>>) -> Bool {
  earlier.size <= sets.size
    and every number in 0..earlier.size { sets.key_at(number) == earlier.key_at(number) }
}

pub fn Builder.new() -> Builder { Builder {} }

// Once a group is full, the next record's start wouldn't fit in `starts`.
pub fn Builder.is_full(self) -> Bool { @group.records.size > u32.max_value() }

// `subjects` and `interests` are cells of the students' file.
pub inline fn Builder.add(edit self, name: Str, rank: Rank, subjects: Str, interests: Str) {
  require not @is_full()
  spec number = old @group.listings.size
  claim @group.listings.size == number + 1 and @group.listings[..number] == old @group.listings
  claim @group.listings[number].name == name and @group.listings[number].rank == rank
  claim is_permutation(@group.subjects_of(number), keywords(subjects))
  claim every earlier in 0..number {
    @group.subjects_of(earlier) == (old @group).subjects_of(earlier)
  }

  subject_set = @subject_set_by_cell.get(subjects) else @learn_subjects(subjects)
  @interests.clear()
  for word in interests.split(';') {
    field = @field_by_word.get(word) else @learn_field(word)
    if field is some(found) { leb128.put(edit @interests, u64(found)) }
  }

  @group.push(name, rank, subject_set, @interests)
}

inline fn Group.push(edit self, name: [u8], rank: Rank, subject_set: Size, interests: [u8]) {
  proved require subject_set < @subject_sets.size
  spec listing = Listing { name, rank, subject_set: u64(subject_set), interests }
  claim @listings == old @listings + [listing] and identical(@subject_sets, old @subject_sets)

  @listings = proof_only(@listings + [listing])
  @ranks.push(u32(rank))
  @starts.push(u32(@records.size))
  leb128.put(edit @records, u64(subject_set))
  leb128.put(edit @records, u64(interests.size))
  @records.extend(interests)
  @records.extend(name)
}

fn Builder.learn_subjects(edit self, cell: Str) -> Size {
  claim is_set_of(@group.subject_sets, result, cell)
  claim @group.listings == old @group.listings
    and is_start_of(old @group.subject_sets, @group.subject_sets)

  subjects = keywords(cell)
  @group.subjects.extend(subjects)
  number = position_in(edit @group.subject_sets, subjects.sorted())
  @subject_set_by_cell[cell] = number
  number
}

fn Builder.learn_field(edit self, word: Str) -> Size? {
  claim @group.listings == old @group.listings
    and identical(@group.subject_sets, old @group.subject_sets)

  field = unicode.name_key(word)
  number: Size? = if field.is_empty() { none } else { position_in(edit @group.fields, field) }
  @field_by_word[word] = number
  number
}

// Adds the key if it's new.
fn position_in<K: Key + Copy + Owned>(edit set: Set<K>, key: read K) -> Size {
  set.add(key)
  set.position(key) else panic("it was just added")
}

pub fn Builder.finish(take self) -> Group {
  claim identical(result, @group)

  var group = take @group
  group.ranks.shrink_to_fit()
  group.records.shrink_to_fit()
  group.starts.shrink_to_fit()
  group
}

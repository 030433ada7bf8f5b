// Notices a university or a field that's written with different white space in different rows. It
// would count as two, and a student who ruled out one would still get the other.
import unicode

pub type Spellings {
  // Most rows repeat one of these, and a key takes a while to work out.
  accepted: Set<Text> = Set(),
  first_by_letters: Map<Text, Text> = Map(),
}

pub fn Spellings.new() -> Spellings { Spellings {} }

// Returns the earlier spelling that this one clashes with, if there is one.
pub fn Spellings.add(edit self, typed: Str) -> Text? {
  if @accepted.has(typed) { return none }
  first = @first_by_letters.get_or_insert(unicode.name_key(unicode.words(typed).join("")), typed)
  if unicode.name_key(first) != unicode.name_key(typed) { return first }
  @accepted.add(typed)
  none
}

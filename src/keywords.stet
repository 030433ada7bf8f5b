// The words by which students and programs are matched.
import unicode

// A subject, a field, a code or a university, spelled as `unicode.name_key` gives it.
pub type Keyword = Text

// Reads text such as "Physics; chemistry".
pub fn keywords(text: Str) -> List<Keyword> {
  text.split(';').map(word => unicode.name_key(word)).filter(word => not word.is_empty())
}

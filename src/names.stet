// Shortcuts for ordinary names, which need none of Unicode's tables and no escaping.

const ordinary_ascii =
  ascii_set_where(byte => byte.is_letter() or byte.is_digit() or " &'()./:_".has(byte))

// Returns how many columns a terminal gives `name`, or none if it isn't ordinary.
//
// An ordinary name is made of ASCII letters, digits, Chinese characters and a little punctuation,
// and starts with one of the first three. It's printed as it is, both in text and in CSV.
pub inline fn ordinary_width(name: [u8]) -> Size? {
  first = try name.first()
  if not (first.is_letter() or first.is_digit() or starts_with_chinese(name)) { return none }

  // A spreadsheet takes a file that starts with ID for another format, so it's put in quotes.
  if name.starts_with("ID") or name.ends_with(" ") { return none }

  var at = name.skip(0, ordinary_ascii), width = name.size
  while at < name.size {
    if starts_with_chinese(name[at..]) or starts_with_chinese_punctuation(name[at..]) {
      (at, width) = (at + 3, width - 1)  // Three bytes take two columns.
    } else if name[at] == '-' and (name[at - 1].is_letter() or name[at - 1].is_digit()) {
      at += 1  // Anywhere else, it could be taken to start a formula.
    } else {
      return none
    }

    at = name.skip(at, ordinary_ascii)
  }

  width
}

pub fn is_ordinary(name: [u8]) -> Bool { ordinary_width(name) is not none }

// U+4E00 to U+9FFF, in UTF-8.
inline fn starts_with_chinese(bytes: [u8]) -> Bool {
  bytes.size >= 3 and 0xe4b8 <= bytes.load_be16(0) <= 0xe9bf
}

fn starts_with_chinese_punctuation(bytes: [u8]) -> Bool {
  bytes.starts_with("（") or bytes.starts_with("）") or bytes.starts_with("、")
}

import ../seasons { odd_names }

fn fingerprints_of(all: [Text]) -> Fingerprints {
  var scratch = List<u8>()
  Fingerprints(all.map(name => fingerprint(name, edit scratch)))
}

test "two names are a repeat just if they have the same key" {
  all = odd_names
    + ["ANN", "Ann\u{3000}", "id", "Kate", "\u{212a}ate", "STRASSE", "李 WEI", "一", "丠"]
  for a in all {
    for b in all {
      expect has_repeat([fingerprints_of([a]), fingerprints_of([b])])
        == (unicode.name_key(a) == unicode.name_key(b))
    }
  }
}

test "a repeat is found among many names" (repeated: u8) {
  all = List.filled_by(1000, number => "S{number}")
  expect not has_repeat([fingerprints_of(all)])
  expect has_repeat([fingerprints_of(all + ["s{repeated}"])])
}

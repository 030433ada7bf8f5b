// Students, and the subjects that a program asks of them.
import unicode
import ./ranks { Rank }

// A subject, a field, a code or a university, spelled as `unicode.name_key` gives it.
pub type Keyword = Text

// Reads text such as "Physics; chemistry".
pub fn keywords(text: Str) -> List<Keyword> {
  text.split(';').map(word => unicode.name_key(word)).filter(word => not word.is_empty())
}

pub data Student {
  name: Text,
  rank: Rank,
  subjects: List<Keyword>,
  interests: List<Keyword>,
  wants: List<Keyword> = [],   // Codes, with the favorite first.
  avoids: List<Keyword> = [],  // Codes, universities and fields.
}

// Any one of these subjects will do.
pub data Requirement { alternatives: List<Keyword> }

pub spec fn Requirement.is_met_by(self, subjects: [Keyword]) -> Bool {
  any subject in @alternatives { subjects.has(subject) }
}

pub spec fn Student.qualifies(self, requirements: [Requirement]) -> Bool {
  every requirement in requirements { requirement.is_met_by(@subjects) }
}

pub fn Student.meets(self, requirements: [Requirement]) -> Bool {
  claim result == @qualifies(requirements)

  requirements.all(requirement => requirement.alternatives.any(subject => @subjects.has(subject)))
}

// Reads the wishes file into the students' groups. It has no quick scanner.
import csv
import unicode
import ../keywords { Keyword, keywords }
import ../roster { Group }
import ../wishes { Directory }
import ./sheet { BadInput, Name }

data WishRow { student: Name, wants: Text, avoids: Text }

WishRow is csv.Csv

// Where a student is among the groups, and whether their row of wishes has been read.
data Place { group: Size, number: Size, has_row: Bool = false }

pub fn add_wishes(edit groups: [Group], text: Str, directory: Directory) {
  var places = Map<Text, Place>()
  places.reserve(groups.sum(group => group.size()))
  for at, group in groups {
    for number in 0..group.size() {
      places[unicode.name_key(group.member(number).name.utf8_lossy())] = Place { group: at, number }
    }
  }

  sheet.each_row<WishRow>(text, (row, line) => {
    edit place = places.get(unicode.name_key(row.student))
      else fail BadInput { line, problem: "there's no student {row.student}" }
    if place.has_row {
      fail BadInput { line, problem: "student {row.student} is listed twice" }
    }

    place.has_row = true

    given = directory.wishes(keywords(row.wants), keywords(row.avoids)) catch unknown {
      fail BadInput {
        line,
        problem: match unknown {
          :want(code) => "wants: there's no program {as_typed(code, row.wants)}"
          :avoid(name) => "avoids: no code, university or field is {as_typed(name, row.avoids)}"
        },
      }
    }

    groups[place.group].set_wishes(place.number, given)
  })
}

// Returns one of the cell's keywords as it was typed.
fn as_typed(keyword: Keyword, cell: Str) -> Text {
  typed = cell.split(';').first_where(word => unicode.name_key(word) == keyword)
  unicode.trim(typed else panic("the keyword came from this cell"))
}

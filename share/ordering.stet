// The two orders in which a whole page can be fitted.
import text_search
import unicode
import ./columns { Entry }

pub table Ordering | title: Str {
  a_to_z           | "A to Z"
  as_arranged      | "As arranged"
}

// Sorting by this gives the order in which the page reads. Sorts are stable, so notices with the
// same key stay in the order that they were sent.
pub fn Ordering.key(self, entry: Entry) -> (Int, List<Text>, List<Int>) {
  section = Int(entry.wording.section)
  match self {
    :a_to_z => (section, plain_words(entry.wording.heading), [])
    :as_arranged => (section, [], reading_position(entry))
  }
}

// Comparing words, and not letters, puts "DAY, Meg" before "DAYE, Al".
fn plain_words(heading: Str) -> List<Text> {
  unicode.words(text_search.fold(heading))
    .map(word => unicode.split_where(word, unicode.is_punctuation_or_symbol).join(""))
    .filter(word => not word.is_empty())
}

// A notice that's waiting comes after all those on the page.
fn reading_position(entry: Entry) -> List<Int> {
  place = entry.standing.place() else return [1]
  [0, place.column] + place.order
}

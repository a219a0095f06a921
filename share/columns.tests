import ./helpers/examples { offering }

// Returns an approved notice of three lines, the last of which is offered.
fn entry(id: Text, section: Section, column: Size, order: Size, cuts: Size = 0) -> Entry {
  wording = Wording { ..offering("Name", "One.\nTwo.", ["Two."]), section }
  Entry { id, revision: 1, wording, standing: :approved(Place { column, order: [order] }, cuts) }
}

test "a column has its own notices, in their order" {
  waiting = Entry { ..entry("waiting", :births, 0, 0), standing: :waiting }
  entries = [
    entry("low", :births, 0, 5),
    entry("next", :births, 1, 0),
    waiting,
    entry("high", :births, 0, 2),
  ]
  expect column(entries, 0).map(it => copy it.id) == ["high", "low"]
}

test "a column's height counts its cuts, its rules and each change of section" {
  (birth, death) = (entry("b", :births, 0, 0), entry("d", :deaths, 0, 0))
  expect height([]) == 0
  expect height([birth]) == 2 + 3
  expect height([birth, entry("cut", :births, 0, 0, cuts: 1), death]) == 2 + 3 + 1 + 2 + 2 + 3
  expect height([birth, death, birth]) == 3 * (2 + 3)
}

// A column of 200 lines has room for 66 notices at most.
type Positions = List<u8> where it.size <= 70

test "a notice goes just where it's put, whatever was put there before" (positions: Positions) {
  var entries = List<Entry>(), expected = List<Text>()
  for i, position in positions {
    at = Int(position) % (expected.size + 1)
    place = place_before(entries, 0, expected.get(at))
    entries.push(Entry { ..entry("{i}", :births, 0, 0), standing: :approved(place, 0) })
    expected.insert(at, "{i}")
  }

  expect column(entries, 0).map(it => copy it.id) == expected
}

import ./helpers/examples { offering }
import ./standing { Place }
import ./typeset
import ./wording { Passage, Wording }

const top = Place { column: 0, order: [] }

// Returns a notice of a heading, one line that stays, and a line for each offer, with that many
// words.
fn entry(id: Text, offers: [Int], cuts: Size = 0) -> Entry {
  quotes = List.filled_by(offers.size, i => "p{i}{" w".repeat(offers[i] - 1)}.")
  wording = offering("Name", "Kept.\n{quotes.join("\n")}", quotes.map(quote => quote[..]))
  Entry { id, revision: 1, wording, standing: :approved(top, cuts) }
}

fn proposed(stack: [Entry], depth: Int) -> Text {
  for_column(stack, depth).map(change => "{change.version.id}→{change.to.cuts}").join(" ")
}

test "a column that runs over loses the fewest words, and each sender's in their order" {
  // It's 2 + 4 + 1 + 3 lines high. The one-word passage can only go after the five-word one.
  stack = [entry("a", [5, 1]), entry("b", [3])]
  expect proposed(stack, 10) == ""
  expect proposed(stack, 9) == "b→1"
  expect proposed(stack, 8) == "a→2"
  expect proposed(stack, 7) == "a→2 b→1"
}

test "a column that can't fit is brought as close as it can be" {
  expect proposed([entry("a", [5, 1]), entry("b", [])], each(6, 1)) == "a→2"
  expect proposed([entry("a", [])], 3) == ""
  expect proposed([], 10) == ""
}

test "accepted cuts stay while the column has no room to put them back" {
  stack = [entry("a", [5, 1], cuts: 1), entry("b", [3])]
  expect proposed(stack, 8) == "a→2"
  expect proposed(stack, 9) == ""
  expect proposed(stack, 10) == "a→0"
}

test "an accepted cut isn't swapped for another, even one that loses fewer words" {
  stack = [entry("a", [5], cuts: 1), entry("b", [1, 1])]
  expect proposed(stack, 9) == ""
  expect proposed(stack, 8) == "b→1"
}

test "a spare line goes to whoever gets the most words back" {
  expect proposed([entry("a", [2], cuts: 1), entry("b", [3], cuts: 1)], 8) == "b→0"
}

test "a passage with no word is cut only for want of room, and comes back when there is some" {
  wording = offering("Name", "Kept.\n* * *", ["* * *"])
  (whole, cut) = (
    Entry { ..entry("a", []), wording },
    Entry { ..entry("a", []), wording, standing: :approved(top, 1) },
  )
  expect proposed([whole], 5) == "" and proposed([whole], 4) == "a→1"
  expect proposed([cut], 5) == "a→0" and proposed([cut], 4) == ""
}

test "nothing is proposed while a revision awaits review" {
  revised = Entry { ..entry("a", [1]), standing: :revised(top) }
  expect proposed([revised, entry("b", [3])], 8) == ""
}

test "a notice that's kept whole is passed over, even if the column then can't fit" {
  stack = [entry("a", [5]), Entry { ..entry("b", [1, 1]), is_kept_whole: true }]
  expect proposed(stack, each(9, 8)) == "a→1"
}

// A run of words, which is offered if it has a turn.
data Phrase { words: Few, turn: Few? }
type Few = Int where 1 <= it <= 9

// Returns a notice whose passages begin and end in the middle of lines.
fn flowing(id: Text, phrases: [Phrase]) -> Entry {
  texts = List.filled_by(phrases.size, i => "p{i}{" word".repeat(phrases[i].words)}")
  offered = List.filled_by(phrases.size, i => i).filter(i => phrases[i].turn is not none)
  quotes = offered.sorted_by(i => phrases[i].turn else 0).map(i => texts[i][..])
  Entry {
    id,
    revision: 1,
    wording: offering("Name", "Kept {texts.join(" ")}", quotes),
    standing: :approved(top, 0),
  }
}

// Returns how many lines run over, and how many words are lost, by setting the column with these
// cuts.
fn outcome(stack: [Entry], cuts: [Size], depth: Int) -> (Int, Int) {
  cut = List.filled_by(stack.size, i => Entry { ..stack[i], standing: :approved(top, cuts[i]) })
  lost = cut.sum(
    it => it.wording.tokens_after(0).size - it.wording.tokens_after(it.standing.cuts()).size
  )
  (max(0, columns.height(cut) - depth), lost)
}

test "no permitted cuts fit better than the proposal, or as well for fewer words" (
  first: [Phrase; 3],
  second: [Phrase; 3],
  over: Few,
) {
  stack = [flowing("a", first), flowing("b", second)]
  depth = columns.height(stack) - over / 2
  changes = for_column(stack, depth)
  cuts = stack.map(it => changes.first_where(change => change.version.id == it.id)?.to.cuts else 0)
  best = outcome(stack, cuts, depth)
  for a in 0..=stack[0].wording.offers.size {
    for b in 0..=stack[1].wording.offers.size { expect best <= outcome(stack, [a, b], depth) }
  }
}

// `accepted` picks among the cuts that an editor could have accepted.
data Drawn {
  phrases: [Phrase; 3],
  is_birth: Bool,
  is_tidied: Bool,
  accepted: Few,
  is_kept_whole: Bool,
}

type Column = List<Drawn> where 1 <= it.size <= 4

fn lines_after(wording: Wording, cuts: Size) -> Int { typeset.set(wording, cuts).lines() }

fn saves_a_line(wording: Wording, cuts: Size) -> Bool {
  List
    .filled_by(cuts, fewer => lines_after(wording, fewer))
    .all(it => it > lines_after(wording, cuts))
}

fn drawn_entry(id: Text, drawn: Drawn) -> Entry {
  texts = List.filled_by(3, i => "p{i}{" word".repeat(drawn.phrases[i].words)}")
  offered = List.filled_by(3, i => i).filter(i => drawn.phrases[i].turn is not none)
  quotes = offered.sorted_by(i => drawn.phrases[i].turn else 0).map(i => texts[i][..])
  var wording = offering("Name", "Kept, {texts[0]} – {texts[1]}.\n{texts[2]}.", quotes)
  if drawn.is_birth { wording.section = :births }
  if drawn.is_tidied {
    wording.offers = wording.offers.map(offer => Passage { ..offer, marked: :by_words_3 })
  }

  possible = List.filled_by(quotes.size + 1, cuts => cuts).filter(it => saves_a_line(wording, it))
  cuts = possible[drawn.accepted % possible.size]
  Entry {
    id,
    revision: 1,
    wording,
    standing: :approved(top, cuts),
    is_kept_whole: drawn.is_kept_whole and cuts == 0,
  }
}

// Returns how many lines run over, and how many words are missing from what's printed.
fn as_printed(stack: [Entry], cuts: [Size], depth: Int) -> (Int, Int) {
  cut = List.filled_by(stack.size, i => Entry { ..stack[i], standing: :approved(top, cuts[i]) })
  lost =
    cut.sum(it => words_in(it.wording.text) - words_in(it.wording.text_after(it.standing.cuts())))
  (max(0, columns.height(cut) - depth), lost)
}

fn words_in(text: Str) -> Int { text.words().list().count(word => word[0] is 'p' | 'w') }

// A column that's over can only lose more, and one that fits can only get words back.
fn permitted(stack: [Entry], is_over: Bool) -> List<List<Size>> {
  var ways: List<List<Size>> = [[]]
  for entry in stack {
    own = List.filled_by(entry.wording.offers.size + 1, cuts => cuts).filter(cuts => {
      if entry.is_kept_whole { return cuts == 0 }
      if is_over { cuts >= entry.standing.cuts() } else { cuts <= entry.standing.cuts() }
    })

    ways = ways.flat_map(way => own.map(cuts => way + [cuts]))
  }

  ways
}

type Spare = Int where -6 <= it <= 6

test "whatever has been accepted, no cuts or words put back do better than the proposal" (
  column: Column,
  spare: Spare,
) {
  stack = List.filled_by(column.size, i => drawn_entry("{i}", column[i]))
  depth = columns.height(stack) + spare
  var cuts = stack.map(entry => entry.standing.cuts())
  for change in for_column(stack, depth) {
    at = stack.find_where(entry => entry.version() == change.version) else never
    (wording, from, to) = (stack[at].wording, cuts[at], change.to.cuts)
    expect from == stack[at].standing.cuts() and from != to and saves_a_line(wording, to)

    // The desk shows these two figures.
    expect change.lines_saved() == lines_after(wording, from) - lines_after(wording, to)
    expect change.words_cut()
      == words_in(wording.text_after(from)) - words_in(wording.text_after(to))
    cuts[at] = to
  }

  ways = permitted(stack, spare < 0)
  expect ways.has(cuts)
  expect ways.map(way => as_printed(stack, way, depth)).min() == as_printed(stack, cuts, depth)
}

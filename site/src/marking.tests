import ../../share/words

// Returns the passage that's marked by clicking these two tokens.
fn marked(text: Str, one: Str, other: Str, offered: [Str] = []) -> Text {
  tokens = words.split(text)
  clicks = [one, other].map(word => tokens.find_where(it => it.text == word) else never)
  copy passage_between(tokens, find_all(tokens, offered), clicks[0], clicks[1]).quote
}

fn find_all(tokens: [Token], quotes: [Str]) -> List<Passage> {
  quotes.map(quote => wording.find_passage(tokens, quote) else never)
}

test "a passage takes the punctuation that it would otherwise leave stray" {
  expect marked("Gran to Cy, and a friend.", "friend", "and") == ", and a friend"
  expect marked("At home. No flowers. Ask Al.", "No", "flowers") == "No flowers."
  expect marked("At home\nSadly, missed", "Sadly", "Sadly") == "Sadly,"
  expect marked("Missed by all her friends.", "by", "friends") == "by all her friends"
  expect marked("Gran, very dear to us.", "very", "very") == "very"
}

test "punctuation that's clicked, or that another passage has, stays as it is" {
  expect marked("Meg, aged 84; at home.", ",", ";") == ", aged 84;"
  expect marked("Meg, aged 84, at home.", "at", "home", ["aged 84,"]) == "at home"
}

// Returns each passage's first token and its words, after an edit.
fn carried(text: Str, quotes: [Str], edited: Str) -> List<(Size, Text)> {
  tokens = words.split(text)
  carry(find_all(tokens, quotes), tokens, words.split(edited)).map(it => (it.first, copy it.quote))
}

test "marks follow their words, and keep their order" {
  expect carried("Ann, Bo, Cy.", [", Cy", "Ann"], "To Ann, Bo, Di, Cy.")
    == [(6, ", Cy"), (1, "Ann")]
}

test "a mark is dropped if its words are edited, or are all that's left" {
  expect carried("Gran to Bo and Cy.", ["Bo and Cy"], "Gran to Bo and Di and Cy.").is_empty()
  expect carried("Gran to Bo and Cy.", ["and Cy"], "Gran to Bo").is_empty()
  expect carried("Gran to Bo.", ["to Bo"], "to Bo.").is_empty()
}

test "a mark doesn't jump to the same words somewhere else" {
  expect carried("Dear Bo and dear wife of Bo.", ["Bo"], "Dear Al and dear wife of Bo.").is_empty()
}

test "nor does it when a sentence that begins the same way is added or deleted" {
  (one, two) = ("Loving gran of Bo.", "Loving mother of Ann. Loving gran of Bo.")
  expect carried(two, ["Loving"], one).is_empty()
  expect carried(one, ["Loving"], two) != [(0, "Loving")]
  expect carried(one, ["Loving gran"], two) == [(5, "Loving gran")]
}

// A `name` is a word that's nowhere else in the notice.
type Spelling = dear | late | name
type Few = Int where 0 <= it <= 3

fn spelled(notice: [Spelling], ids: [Int]) -> List<Token> {
  texts = ids.map(id => if notice[id] is :name { "N{id}" } else { Text(notice[id].name) })
  words.split(texts.join(" "))
}

test "adding or deleting words never moves a mark to others, or drops one that it can follow" (
  notice: [Spelling; 8],
  is_added: Bool,
  edited: (Few, Few),
  offered: (Few, Few),
) {
  all = List.filled_by(notice.size, id => Int(id))
  fewer = all.filter(id => not (edited.0 <= id <= edited.0 + edited.1))
  (before, after) = if is_added { (fewer, all) } else { (all, fewer) }
  (first, last) = (Size(offered.0), Size(min(offered.0 + offered.1, before.size - 1)))
  own = before[first..last + 1]
  if own.size >= fewer.size { return }  // Some of the notice has to stay.

  tokens = spelled(notice, before)
  found = carry([Passage(tokens, first, last)], tokens, spelled(notice, after))
  for passage in found {
    expect after[passage.first..passage.last + 1].any(id => own.has(id))
  }

  is_untouched = after.find(own[0]) is some(at) and after[at..min(at + own.size, after.size)] == own
  if is_untouched and own.any(id => notice[id] is :name) {
    expect found.map(passage => passage.first) == [after.find(own[0]) else never]
  }
}

// Returns how each of these is taken to have been marked, when the first release saved it.
fn guessed(text: Str, quotes: [Str]) -> List<Marked> {
  offers = find_all(words.split(text), quotes).map(it => Passage { ..it, marked: :unrecorded })
  written = Wording { section: :deaths, heading: "DAY, Meg", text, offers }
  to_send(written, none).offers.map(offer => offer.marked)
}

test "an old passage keeps any punctuation that only a click could have given it" {
  text = "Meg, aged 84; at home. No flowers. Ask Al, please."
  expect guessed(text, [", aged 84", "No flowers.", "please"])
    == [:by_words_3, :by_words_3, :by_words_3]
  expect guessed(text, [", aged 84;", "at home.", ", please."]) == [:exactly, :exactly, :exactly]
  expect guessed("Meg – Al", ["–"]) == [:exactly]

  // Tidying this would leave nothing to print.
  expect guessed("Meg –", ["Meg"]) == [:unrecorded]
}

test "a notice that's tidied by the first rules reads as it did, until it's changed" {
  text = "A son, at last! 7 lb 4 oz."
  offers = find_all(words.split(text), [", at last! 7 lb 4 oz"])
    .map(it => Passage { ..it, marked: :by_words })
  saved = Wording { section: :births, heading: "LEE", text, offers }
  expect to_send(saved, saved).text_after(1) == "A son."
  expect to_send(Wording { ..saved, heading: "LEE, Kit" }, saved).text_after(1) == "A son!"
}

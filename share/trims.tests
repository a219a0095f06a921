import ./helpers/examples { offering }

test "a cut that only shortens a line isn't worthwhile, until a later one joins it" {
  wording =
    offering("DAY", "One, two.\nThree and four.\nFive, six.", [", two", "Three and four.", ", six"])
  expect worthwhile(wording)
    == [Trim { cuts: 0, lines: 4, words_lost: 0 }, Trim { cuts: 2, lines: 3, words_lost: 4 }]
  expect [0, 1, 2, 3, 4].map(cuts => is_worthwhile(wording, cuts))
    == [true, false, true, false, false]
}

table Scrap      | text: Str    | is_word: Bool {
  name           | "Bo"         | true
  with_stop      | "Bo,"        | true
  hyphened       | "great-gran" | true
  quoted         | "“Ἄννα”"     | true
  figure         | "91"         | true
  ampersand      | "&"          | true
  emoji          | "❤️"         | true
  dash           | "–"          | false
  hyphens        | "--"         | false
  minus          | "−"          | false
  comma          | ","          | false
  slash          | "/"          | false
  bar            | "|"          | false
  tilde          | "~"          | false
  bullet         | "•"          | false
  stars          | "***"        | false
  ellipsis       | "…"          | false
  quotation_mark | "»,"         | false
  invisible      | "\u{200b}"   | false
  hidden_dash    | "\u{2060}—"  | false
}

// That many always fit in a notice's 1,500 characters.
type Scraps = List<Scrap> where it.size <= 130

test "a cut loses just the words in its passage, whatever else stands among them" (
  scraps: Scraps,
  is_tidied: Bool,
) {
  offered = (["From"] + scraps.map(it => Text(it.text))).join(" ")
  var wording = offering("DAY", "Kept – {offered} – kept.", [offered])
  if is_tidied { wording.offers[0].marked = :by_words_3 }
  expect Trim(wording, 1).words_lost == 1 + scraps.count(it => it.is_word)
}

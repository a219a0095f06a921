// Draws notices and a sender's clicks on their words, and reads the text after every cut.
import unicode
import ../../share/trims { Trim }
import ../../share/wording { Passage, Wording, find_passage, problem_with }
import ../../share/words
import ../../share/words { Token }
import ./marking { passage_between }

// What's typed after a word. `closing` is the mark with which that ends a sentence.
table After   | typed: Str | closing: Str {
  space       | " "        | ""
  comma       | ", "       | ""
  semicolon   | "; "       | ""
  dash        | " – "      | ""
  loose_comma | " , "      | ""
  quoted      | ",” "      | ""
  period      | ". "       | "."
  question    | "? "       | "?"
  unquote     | ".” "      | "."
  bracket     | "!) "      | "!"
  paragraph   | ".\n"      | "."
  bare_line   | "\n"       | ""
  comma_line  | ",\n"      | ""
  colon_line  | ":\n"      | ""
  spaced_line | " ;\n"     | ""
  dash_line   | " –\n"     | ""
}

// A word that's offered either begins a passage, or joins that of the word before it.
type Click = stays | begins | joins
type Turn = Int where 0 <= it <= 3

table Initial | text: Str {
  capital     | "W"
  small       | "v"
  figure      | "7"
}

// A passage takes its first word's turns, and may be kept after all.
data Word { initial: Initial, after: After, click: Click, marked: Turn, goes: Turn, is_kept: Bool }
data Span { first: Size, last: Size }

// A word has a capital wherever NOTES.md says that it takes one to show that a sentence has ended.
fn name(notice: [Word], at: Int) -> Text {
  initial = match (notice.get(at - 1)?.after else :space, notice[at].initial) {
    (:period | :unquote, _) | (:bracket, :small) => Initial.capital
    (_, drawn) => drawn
  }

  "{initial.text}{at}w"
}

// Whether a line ends after this word, and its sentence carries on past that.
fn is_carried_on(notice: [Word], at: Int) -> Bool {
  match notice[at].after {
    :comma_line | :colon_line | :spaced_line => true
    :bare_line => notice.get(at + 1)?.initial == :small
    else => false
  }
}

// Gives what's typed after a word, or would be if each sentence were on one line.
fn on_one_line(notice: [Word], at: Int) -> Text {
  after = notice[at].after.typed
  if is_carried_on(notice, at) { after.replace("\n", " ") } else { after }
}

fn typed(notice: [Word]) -> Text {
  List.filled_by(notice.size, at => name(notice, at) + notice[at].after.typed).join("").trim()
}

fn typed_on_one_line(notice: [Word]) -> Text {
  List.filled_by(notice.size, at => name(notice, at) + on_one_line(notice, at)).join("").trim()
}

fn spans_in(notice: [Word]) -> List<Span> {
  var spans = List<Span>()
  for at, word in notice {
    if word.click is :joins and spans.last()?.last == at - 1 {
      spans[spans.size - 1].last = at
    } else if word.click is not :stays {
      spans.push(Span { first: at, last: at })
    }
  }

  spans
}

// Clicks the ends of the `marked` spans in turn, and then puts those that are `offered` in order.
fn wording_of(notice: [Word], text: Text, marked: [Span], offered: [Span]) -> Wording {
  tokens = words.split(text)
  var offers = List<Passage>()
  for span in marked {
    ends = [span.first, span.last].map(at => {
      tokens.find_where(token => token.text.starts_with(name(notice, at))) else never
    })

    offers.push(passage_between(tokens, offers, ends[0], ends[1]))
  }

  expect problem_with(tokens, offers) is none
  ordered = offered.map(span => copy offers[marked.find(span) else never])
  Wording { section: :deaths, heading: "DAY, Meg", text, offers: ordered }
}

// Returns the marks in some text that has no words, without its spaces, quotes and brackets.
fn marks_in(between: Str) -> Text {
  between.chars.list().filter(c => c is not ' ' | '\n' | '”' | ')').map(c => "{c}").join("")
}

// `kept` are the words that should be left. This reads what follows each of them in `printed`.
fn expect_punctuated(notice: [Word], kept: [Int], printed: Str) {
  var rest = printed
  for i, at in kept {
    expect rest.starts_with(name(notice, at))
    rest = rest[name(notice, at).size..]
    between = unicode.split_prefix_where(rest, c => c is not 'W' | 'v' | '7').0
    rest = rest[between.size..]

    next = kept.get(i + 1) else notice.size
    written = notice[at..next].map(word => word.after)
    unbroken = List.filled_by(written.size, offset => on_one_line(notice, at + offset))
    paragraph_end = unbroken.find_where(it => it.has('\n'))
    in_paragraph = written[..(paragraph_end else written.size - 1) + 1]
    is_last = next == notice.size
    expect between.has('\n') == (written.any(it => it.typed.has('\n')) and not is_last)
    expect between.cut('\n').1 is none | some("")

    if written.size == 1 {
      expect between == written[0].typed or (is_last and between.trim() == written[0].typed.trim())
    } else if in_paragraph.first_where(it => not it.closing.is_empty()) is some(ending) {
      expect marks_in(between) == ending.closing
    } else if paragraph_end is not none or is_last {
      expect marks_in(between).is_empty()
        or marks_in(between) == marks_in(in_paragraph[in_paragraph.size - 1].typed)
    } else {
      expect marks_in(between).is_empty()
        or in_paragraph.any(it => marks_in(it.typed) == marks_in(between))
    }
  }

  expect rest.is_empty()
}

test "after any cuts, a sentence has its closing mark if it has a word, and no mark is astray" (
  notice: [Word; 8],
) {
  if notice.all(word => word.click is not :stays) { return }  // The form refuses that.
  spans = spans_in(notice)
  offered = spans.filter(it => not notice[it.first].is_kept).sorted_by(it => notice[it.first].goes)
  marked = spans.sorted_by(it => notice[it.first].marked)
  wording = wording_of(notice, typed(notice), marked, offered)
  in_order = wording_of(notice, typed(notice), offered, offered)
  unbroken = wording_of(notice, typed_on_one_line(notice), marked, offered)
  for cuts in 0..=offered.size {
    kept = List
      .filled_by(notice.size, at => Int(at))
      .filter(at => not offered[..cuts].any(span => span.first <= at <= span.last))
    expect_punctuated(notice, kept, wording.text_after(cuts))
    expect wording.text_after(cuts) == in_order.text_after(cuts)
    expect wording.text_after(cuts).replace("\n", " ")
      == unbroken.text_after(cuts).replace("\n", " ")
  }
}

fn clicked(tokens: [Token], quotes: [Str]) -> List<Passage> {
  var offers = List<Passage>()
  for quote in quotes {
    ends = find_passage(tokens, quote) else never
    offers.push(passage_between(tokens, offers, ends.first, ends.last))
  }

  offers
}

// Returns what's left when the ends of each quote have been clicked, and all are cut.
fn cut(text: Str, quotes: [Str]) -> Text {
  offers = clicked(words.split(text), quotes)
  Wording { section: :deaths, heading: "DAY, Meg", text, offers }.text_after(offers.size)
}

test "a passage that runs past the end of a sentence leaves it its closing mark" {
  expect cut("A son, at last! Both are well, we hear.", ["at last! Both are well"])
    == "A son! we hear."
  expect cut("Died at home.\nFuneral on Friday.", ["at home.\nFuneral"]) == "Died.\non Friday."
  expect cut("Died at home. No flowers. Ask Al.", ["at home. No flowers"]) == "Died. Ask Al."
}

test "an exclamation or a question keeps its mark, even before a figure or a small letter" {
  expect cut("A son, at last! 7 lb 4 oz. Both well.", ["at last! 7 lb 4 oz"]) == "A son! Both well."
  expect cut("Why so soon, Dad? we still ask.", ["Dad? we still"]) == "Why so soon? ask."
  expect cut("“Sleep well, Nan!” 20 years on.", ["Nan!”"]) == "“Sleep well!” 20 years on."
}

test "no comma is left at the end of a paragraph, unless it was written there" {
  expect cut("Love from Ann, Bo", ["Bo"]) == "Love from Ann"
  expect cut("Sleep well, Nan,\nand rest.", ["Nan"]) == "Sleep well,\nand rest."

  // "Why? Ann" takes the comma after it, and so "Bo" can't, even once that's kept after all.
  text = "Why? Ann, Bo, Cy\nDi, and all"
  offers = clicked(words.split(text), ["Why? Ann", "Bo", "Cy\nDi"])[1..].map(it => copy it)
  expect Wording { section: :deaths, heading: "DAY, Meg", text, offers }.text_after(2)
    == cut(text, ["Bo", "Cy\nDi"])
}

test "a sentence that's typed over several lines keeps its period, and its line breaks" {
  verse = "We think of you in silence,\nWe often speak your name"
  rest = "All we have are memories,\nAnd your picture in a frame"
  expect cut("{verse},\n{rest}.", [rest]) == "{verse}."
  expect cut("Funeral on Friday, at\nnoon.\nAll welcome.", ["at\nnoon"])
    == "Funeral on Friday.\nAll welcome."
  expect cut("Mother of Ann,\nNan to Bo,\nand a friend to all.", ["Nan to Bo"])
    == "Mother of Ann,\nand a friend to all."
  expect cut("Love from Ann\nFuneral on Friday.", ["Funeral on Friday"]) == "Love from Ann"
}

test "a mark goes up to its sentence's last word, and the words after it keep their own line" {
  expect cut("Mother of Ann\nand Bo, and a friend.", ["and Bo"]) == "Mother of Ann,\nand a friend."
  expect cut("She said “Sleep well,\nNan.”\nAmen.", ["Nan.”"]) == "She said “Sleep well.”\nAmen."
  expect cut("“Sleep well,”\nMum said.", ["Mum said"]) == "“Sleep well”."
  expect cut("Meg Day\n(née Lee).", ["(née Lee)"]) == "Meg Day."
  expect cut("Adieu,\nchère amie !", ["chère amie"]) == "Adieu !"
  expect cut("With love,\n– dear Ann", ["dear"]) == "With love\n– Ann"
}

test "the rule for sentences of several lines has the limits that README.md gives" {
  expect cut("Loving wife of\nAl and Bo.", ["Al and Bo"]) == "Loving wife of"
  expect cut("Loving wife –\nand a friend.", ["and a friend"]) == "Loving wife –"
  expect cut("Love from Ann,\nFuneral on Friday.", ["Funeral on Friday"]) == "Love from Ann."
  expect cut("Gran to:\nAnn,\nBo.", ["Ann"]) == "Gran to,\nBo."
}

test "a quotation's own punctuation is treated as any other" {
  nan = "She said “Sleep well, Nan.” Always remembered."
  expect cut(nan, ["Nan.”"]) == "She said “Sleep well.” Always remembered."
  expect cut(nan, ["“Sleep well, Nan.”"]) == "She said. Always remembered."
  expect cut(nan, ["She said “Sleep well, Nan.”"]) == "Always remembered."
  expect cut("“Sleep well,” she said. Amen.", ["she said"]) == "“Sleep well”. Amen."
  expect cut("We said “Sleep well!” to her.", ["“Sleep well!”"]) == "We said to her."
  expect cut("Son of Al (Jr.), and Bo.", ["and Bo"]) == "Son of Al (Jr.)."
}

test "cutting half of a quotation can leave the other half's mark" {
  expect cut("She said “Sleep well, Nan”. Amen.", ["Nan”"]) == "She said “Sleep well. Amen."
}

test "a dash or a spaced comma is tidied too, but a sign that's read as a word never goes" {
  expect cut("Meg – a friend to all – died.", ["a friend to all"]) == "Meg – died."
  expect cut("Meg died – at home.", ["at home"]) == "Meg died."
  expect cut("Sadly , at home .", ["Sadly"]) == "at home ."
  expect cut("Ann & Bo :) 🌹 Bye.", ["Ann", "Bye"]) == "& Bo :) 🌹."

  tokens = words.split("Meg – .")
  expect problem_with(tokens, clicked(tokens, ["Meg"])) == "Some of the notice has to stay."
}

test "an abbreviation's period goes with the passage that it's inside" {
  expect cut("Funeral at St. Mary's on Friday.", ["at St. Mary's"]) == "Funeral on Friday."
  expect cut("Tea (Dr. J. Day's idea) follows.", ["(Dr. J. Day's idea)"]) == "Tea follows."
  expect cut("Tea at 2 p.m. Friday, here.", ["at 2 p.m. Friday"]) == "Tea, here."
  expect cut("Died on Feb. 23, aged 91.", ["on Feb. 23"]) == "Died, aged 91."
  expect cut("Tea at 2 p.m., Friday. Do come.", ["Friday"]) == "Tea at 2 p.m. Do come."
  expect cut("Tea at 2 p.m., Friday, here.", ["Friday"]) == "Tea at 2 p.m., here."
  expect cut("Friday, at 2 p.m., here.", ["at 2 p.m"]) == "Friday, here."
  expect cut("Tea at 2 p.m. Do come.", ["at 2 p.m"]) == "Tea. Do come."
}

test "the rule for abbreviations has the limits that README.md gives" {
  expect cut("Tea at 2 p.m. on Friday.", ["at 2 p.m"]) == "Tea. on Friday."
  expect cut("Thanks to Sgt. Day and all.", ["to Sgt. Day"]) == "Thanks. and all."
  expect cut("Tea in High St. Do come early.", ["in High St. Do"]) == "Tea come early."
}

test "neither “…” nor a period with a kiss or an emoji straight after it ends a sentence" {
  expect cut("We miss you, dear Nan… Funeral on Friday.", ["dear Nan…"])
    == "We miss you, Funeral on Friday."
  expect cut("We miss you, dear Nan... Funeral on Friday.", ["dear Nan"])
    == "We miss you... Funeral on Friday."
  for sign in ["❤️", "x"] {
    expect cut("Sleep well, dear Nan.{sign} Funeral on Friday.", ["dear Nan.{sign}"])
      == "Sleep well, Funeral on Friday."
  }

  expect cut("Sleep well, dear Nan. ❤️ Funeral on Friday.", ["dear Nan. ❤️"])
    == "Sleep well. Funeral on Friday."
}

test "punctuation that was clicked goes with its own passage, and no sooner" {
  expect cut("Meg, aged 84; at home.", [", aged 84;"]) == "Meg at home."
  expect cut("Meg, at home. No flowers.", ["at home."]) == "Meg, No flowers."
  expect cut("Died. No flowers. Ask Al.", [". No flowers"]) == "Died. Ask Al."
  expect cut("Died. Gifts, if desired. Ask Al.", [", if desired", "Gifts"]) == "Died. Ask Al."

  text = "Died. Gifts, if desired."
  offers = clicked(words.split(text), [", if desired", "Gifts"]).reversed()
  expect Wording { section: :deaths, heading: "DAY, Meg", text, offers }.text_after(1)
    == "Died., if desired."
}

test "an abbreviation doesn't get back a period that was clicked, when the next cut is tidied" {
  text = "Tea at 2 p.m., Friday here now."
  expect cut(text, ["., Friday"]) == "Tea at 2 p.m here now."
  expect cut(text, ["., Friday", "here"]) == "Tea at 2 p.m now."
}

test "a dash that's tidied away isn't counted among the words that are lost" {
  text = "Meg died – at home."
  offers = clicked(words.split(text), ["at home"])
  expect Trim(Wording { section: :deaths, heading: "DAY, Meg", text, offers }, 1).words_lost == 2
}

// Draws notices and a sender's clicks on their words, and reads the text after every cut.
import ../../share/wording { Passage, Wording, problem_with }
import ../../share/words
import ./marking { passage_between }

// What's typed after a word. `closing` is the mark with which that ends a sentence.
table After   | typed: Str | closing: Str {
  space       | " "        | ""
  comma       | ", "       | ""
  semicolon   | "; "       | ""
  dash        | " – "      | ""
  loose_comma | " , "      | ""
  quoted      | ",” "      | ""
  period      | ". "       | "."
  question    | "? "       | "?"
  unquote     | ".” "      | "."
  bracket     | "!) "      | "!"
  paragraph   | ".\n"      | "."
  bare_line   | "\n"       | ""
}

// A word that's offered either begins a passage, or joins that of the word before it.
type Click = stays | begins | joins
type Turn = Int where 0 <= it <= 3

// A passage takes its first word's turns, and may be kept after all.
data Word { after: After, click: Click, marked: Turn, goes: Turn, is_kept: Bool }
data Span { first: Size, last: Size }

fn name(at: Int) -> Text { "W{at}w" }

fn typed(notice: [Word]) -> Text {
  List.filled_by(notice.size, at => name(at) + notice[at].after.typed).join("").trim()
}

fn spans_in(notice: [Word]) -> List<Span> {
  var spans = List<Span>()
  for at, word in notice {
    if word.click is :joins and spans.last()?.last == at - 1 {
      spans[spans.size - 1].last = at
    } else if word.click is not :stays {
      spans.push(Span { first: at, last: at })
    }
  }

  spans
}

// Clicks the ends of the `marked` spans in turn, and then puts those that are `offered` in order.
fn wording_of(text: Text, marked: [Span], offered: [Span]) -> Wording {
  tokens = words.split(text)
  var offers = List<Passage>()
  for span in marked {
    ends = [span.first, span.last].map(at => {
      tokens.find_where(token => token.text.starts_with(name(at))) else never
    })

    offers.push(passage_between(tokens, offers, ends[0], ends[1]))
  }

  expect problem_with(tokens, offers) is none
  ordered = offered.map(span => copy offers[marked.find(span) else never])
  Wording { section: :deaths, heading: "DAY, Meg", text, offers: ordered }
}

// Returns the marks in some text that has no words, without its spaces, quotes and brackets.
fn marks_in(between: Str) -> Text {
  between.chars.list().filter(c => c is not ' ' | '\n' | '”' | ')').map(c => "{c}").join("")
}

// `kept` are the words that should be left. This reads what follows each of them in `printed`.
fn expect_punctuated(notice: [Word], kept: [Int], printed: Str) {
  var rest = printed
  for i, at in kept {
    expect rest.starts_with(name(at))
    rest = rest[name(at).size..]
    between = rest.cut('W').0
    rest = rest[between.size..]

    next = kept.get(i + 1) else notice.size
    written = notice[at..next].map(word => word.after)
    paragraph_end = written.find_where(it => it.typed.has('\n'))
    in_paragraph = written[..(paragraph_end else written.size - 1) + 1]
    is_last = next == notice.size
    expect between.has('\n') == (paragraph_end is not none and not is_last)
    expect between.cut('\n').1 is none | some("")

    if written.size == 1 {
      expect between == written[0].typed or (is_last and between.trim() == written[0].typed.trim())
    } else if in_paragraph.first_where(it => not it.closing.is_empty()) is some(ending) {
      expect marks_in(between) == ending.closing
    } else {
      expect marks_in(between).is_empty()
        or in_paragraph.any(it => marks_in(it.typed) == marks_in(between))
    }
  }

  expect rest.is_empty()
}

test "after any cuts, a sentence has its closing mark if it has a word, and no mark is astray" (
  notice: [Word; 8],
) {
  if notice.all(word => word.click is not :stays) { return }  // The form refuses that.
  spans = spans_in(notice)
  offered = spans.filter(it => not notice[it.first].is_kept).sorted_by(it => notice[it.first].goes)
  marked = spans.sorted_by(it => notice[it.first].marked)
  wording = wording_of(typed(notice), marked, offered)
  in_order = wording_of(typed(notice), offered, offered)
  for cuts in 0..=offered.size {
    kept = List
      .filled_by(notice.size, at => Int(at))
      .filter(at => not offered[..cuts].any(span => span.first <= at <= span.last))
    expect_punctuated(notice, kept, wording.text_after(cuts))
    expect wording.text_after(cuts) == in_order.text_after(cuts)
  }
}

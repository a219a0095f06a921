// Splits a notice into the smallest things that can be cut, and joins them up again.
import unicode

// A token is a word, or the punctuation that follows one, which we call a stop. Stops are tokens of
// their own so that ", and a friend to all" can go, and leave its sentence the period.
pub data Token { at: Size, text: Text, is_stop: Bool, paragraph: Int }

// Saved passages count these tokens, so changing how text is split needs a migration.
pub fn split(text: Str) -> List<Token> {
  claim every i, token in result { token.at == i }

  // Joined up again, the tokens are what was typed, less only extra spaces and blank lines.
  spec paragraphs = text.lines().map(line => unicode.words(line))
  claim joined(result) == evenly_spaced(paragraphs)

  // So a word is only ever parted from its punctuation, and a cut can't take half of one.
  claim every token in result { not token.is_stop or is_only_stops(token.text) }

  var tokens = List<Token>()
  for paragraph, line in text.lines() {
    invariant joined(tokens) == evenly_spaced(paragraphs[..paragraph])
    invariant tokens.is_empty() == joined(tokens).is_empty()
    invariant if tokens.last() is some(last) { last.paragraph < paragraph }

    spec var done = 0
    for chunk in unicode.words(line) {
      invariant joined(tokens)
        == with_paragraph(evenly_spaced(paragraphs[..paragraph]), paragraphs[paragraph][..done])
      invariant tokens.is_empty() == joined(tokens).is_empty()
      invariant if tokens.last() is some(last) {
        if done == 0 { last.paragraph < paragraph } else { last.paragraph == paragraph }
      } else {
        done == 0
      }

      spec done += 1
      (word, stop) = word_and_stop(chunk)
      tokens.push(Token { at: tokens.size, text: word, is_stop: false, paragraph })
      if not stop.is_empty() {
        tokens.push(Token { at: tokens.size, text: stop, is_stop: true, paragraph })
      }
    }
  }

  tokens
}

// Punctuation that was typed with a space on each side isn't a stop, so it keeps those spaces.
fn word_and_stop(chunk: Str) -> (Str, Str) {
  claim result.0 + result.1 == chunk and (chunk.is_empty() or not result.0.is_empty())
  claim is_only_stops(result.1)

  (word, stop) = unicode.split_suffix_where(chunk, c => c is ',' | '.' | ';' | ':' | '!' | '?')
  if word.is_empty() { (stop, "") } else { (word, stop) }
}

// What stands between two tokens, whether or not anything has been cut from between them.
pub fn gap(before: Token, after: Token) -> Str {
  // A cut never runs two words together.
  claim if not after.is_stop { not result.is_empty() }

  if after.paragraph != before.paragraph { "\n" } else if after.is_stop { "" } else { " " }
}

pub fn join(tokens: [Token]) -> Text {
  claim result == joined(tokens)

  var text = ""
  for i, token in tokens {
    invariant text == joined(tokens[..i])

    if i > 0 { text.add(gap(tokens[i - 1], token)) }
    text.add(token.text)
  }

  text
}

// "Word" has three meanings, which differ on purpose over a token that stands alone.
//
//                              "–"   "***"   Use it for
//   count_as_read              no    no      what anyone is told, and choosing cuts
//   punctuation.is_word        no    yes     what tidying mustn't take, and what a click is on
//   count_for_saved_passages   yes   yes     only the check that every saved notice has passed
//
// Saved notices were checked by the last two, so only the first can change.

// Punctuation and invisible characters that stand alone aren't words to a reader, apart from "&".
pub fn count_as_read(tokens: [Token]) -> Size {
  tokens.count(token => has_any(token.text, c => is_visible(c) and not is_punctuation(c)))
}

// This takes anything between two spaces for a word, as the first release did.
pub fn count_for_saved_passages(tokens: [Token]) -> Size {
  tokens.count(token => not token.is_stop)
}

pub fn can_be_seen(text: Str) -> Bool { has_any(text, is_visible) }

fn has_any(text: Str, is_wanted: fn(Char) -> Bool) -> Bool {
  not unicode.split_prefix_where(text, c => not is_wanted(c)).1.is_empty()
}

// Unicode calls these three signs symbols, but people type them as dashes.
fn is_punctuation(c: Char) -> Bool {
  c != '&' and (c is '|' | '~' | '−' or unicode.category(c).label.starts_with("P"))
}

// U+2800 is a Braille cell with no dots.
fn is_visible(c: Char) -> Bool {
  unicode.category(c) is not :control | :format | :space_separator | :line_separator
      | :paragraph_separator
    and not unicode.is_default_ignorable(c)
    and c != '\u{2800}'
}

// Each token follows the last: on a new line in a new paragraph, and after a space if it's a word.
pub spec fn joined(tokens: [Token]) -> [u8] {
  last = tokens.last() else return []
  earlier = tokens[..tokens.size - 1]
  before = earlier.last() else return last.text
  if before.paragraph != last.paragraph { return joined(earlier) + "\n" + last.text }
  if last.is_stop { joined(earlier) + last.text } else { joined(earlier) + " " + last.text }
}

// One space goes between words, and one line break between the paragraphs that have any.
pub spec fn evenly_spaced(paragraphs: [List<Str>]) -> [u8] {
  last = paragraphs.last() else return []
  with_paragraph(evenly_spaced(paragraphs[..paragraphs.size - 1]), last)
}

spec fn with_paragraph(text: [u8], typed: [Str]) -> [u8] {
  if typed.is_empty() {
    text
  } else if text.is_empty() {
    typed.join(" ")
  } else {
    text + "\n" + typed.join(" ")
  }
}

spec fn is_only_stops(text: [u8]) -> Bool {
  every byte in text { byte is ',' | '.' | ';' | ':' | '!' | '?' }
}

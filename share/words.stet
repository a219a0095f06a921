// Splits a notice into the smallest things that can be cut, and joins them up again.
import unicode

// A token is a word, or the punctuation that follows one, which we call a stop. Stops are tokens of
// their own so that ", and a friend to all" can go, and leave its sentence the period.
pub data Token { at: Size, text: Text, is_stop: Bool, paragraph: Int }

// Saved passages count these tokens, so changing how text is split needs a migration.
pub fn split(text: Str) -> List<Token> {
  claim every i, token in result { token.at == i }

  var tokens = List<Token>()
  for paragraph, line in text.lines() {
    for chunk in unicode.words(line) {
      (word, stop) = word_and_stop(chunk)
      tokens.push(Token { at: tokens.size, text: word, is_stop: false, paragraph })
      if not stop.is_empty() {
        tokens.push(Token { at: tokens.size, text: stop, is_stop: true, paragraph })
      }
    }
  }

  tokens
}

// Punctuation that was typed with a space on each side counts as a word, so it keeps those spaces.
fn word_and_stop(chunk: Str) -> (Str, Str) {
  (word, stop) = unicode.split_suffix_where(chunk, c => c is ',' | '.' | ';' | ':' | '!' | '?')
  if word.is_empty() { (stop, "") } else { (word, stop) }
}

// What stands between two tokens, whether or not anything has been cut from between them.
pub fn gap(before: Token, after: Token) -> Str {
  // A cut never runs two words together.
  claim if not after.is_stop { not result.is_empty() }

  if after.paragraph != before.paragraph { "\n" } else if after.is_stop { "" } else { " " }
}

pub fn join(tokens: [Token]) -> Text {
  var text = ""
  for i, token in tokens {
    if i > 0 { text.add(gap(tokens[i - 1], token)) }
    text.add(token.text)
  }

  text
}

pub fn count(tokens: [Token]) -> Size { tokens.count(token => not token.is_stop) }

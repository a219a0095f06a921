// Splits a notice's tokens into pieces, each of which tidying can keep or take by itself.
part of punctuation

// Whether `piece` is all of this word, apart from any punctuation at its end.
pub spec fn is_word_of(piece: Token, token: Token) -> Bool {
  is_word(piece) and (piece == token or piece == Token { ..token, text: parts(token.text).word })
}

data Parts { word: Str, ending: Str, pause: Str, closers: Str }

fn parts(text: Str) -> Parts {
  claim result.word + result.ending + result.pause + result.closers == text
  tested claim is_all(result.ending, is_ending)
    and is_all(result.pause, is_pause)
    and is_all(result.closers, is_closer)

  (unquoted, closers) = unicode.split_suffix_where(text, is_closer)
  (unpaused, pause) = unicode.split_suffix_where(unquoted, is_pause)
  (word, ending) = unicode.split_suffix_where(unpaused, is_ending)
  Parts { word, ending, pause, closers }
}

// Splits tokens further, so that the period in `Nan.”` or `p.m.,` can stay or go by itself. Each
// piece has its token's position.
pub fn pieces(tokens: [Token]) -> List<Token> {
  claim every token in tokens {
    if is_word(token) {
      any piece in result { is_word_of(piece, token) }
    }
  }

  // The pieces read just as the tokens do.
  claim words.joined(result) == words.joined(tokens)

  var all = List<Token>()
  for i, token in tokens {
    invariant words.joined(all) == words.joined(tokens[..i])
    invariant all.last()?.paragraph == tokens[..i].last()?.paragraph

    proof pieces_read_alike(all, token, [token])
    proof pieces_read_alike(all, token, pieces_of(token))

    // In `(Al Jr.), Bo` it's the comma that punctuates the sentence.
    all.append(if tokens.get(i + 1)?.is_stop == true { [token] } else { pieces_of(token) })
  }

  all
}

fn pieces_of(token: Token) -> List<Token> {
  claim if is_word(token) { result.size > 0 and is_word_of(result[0], token) }
  claim are_pieces_of(result, token)

  Parts { word, ending, pause, closers } = parts(token.text)
  first = Token { ..token, text: word }
  if (ending.is_empty() and pause.is_empty()) or not (token.is_stop or is_word(first)) {
    return [token]
  }

  var found: List<Token> = if word.is_empty() { [] } else { [first] }
  for text in [ending, pause, closers] {
    if not text.is_empty() { found.push(Token { ..token, text, is_stop: true }) }
  }

  found
}

// The first stands where the token did, and the rest follow it with no space.
spec fn are_pieces_of(found: [Token], token: Token) -> Bool {
  found.size > 0
    and found[0].is_stop == token.is_stop
    and (every i, piece in found {
      piece.at == token.at and piece.paragraph == token.paragraph and (i == 0 or piece.is_stop)
    })
    and found.flat_map(piece => piece.text.bytes) == token.text
}

// Moves the marks that a cut has stranded on a later line than the rest of their sentence.
part of punctuation

// A mark that has lost all the words before it on its line goes up to the rest of its sentence.
pub fn closed_up(staying: [Token], written: [Token]) -> List<Token> {
  claim never panics
  claim is_closed_up(result, staying)

  var lined = List<Token>()
  for done, piece in staying {
    invariant is_closed_up(lined, staying[..done])

    paragraph = if lined.last() is some(before) and goes_up_to(before, piece, written) {
      before.paragraph
    } else {
      piece.paragraph
    }

    lined.push(Token { ..piece, paragraph })
  }

  lined
}

fn goes_up_to(before: Token, piece: Token, written: [Token]) -> Bool {
  if before.paragraph == piece.paragraph or is_word(piece) { return false }

  // A dash that was typed at the start of a line stays there.
  if not piece.is_stop and written.get(piece.at - 1)?.paragraph != piece.paragraph { return false }
  for at in before.at + 1..=piece.at {
    if is_break(written, at) { return false }
  }

  true
}

// These are the same pieces in the same order, and each word is on the line where it was typed.
pub spec fn is_closed_up(lined: [Token], staying: [Token]) -> Bool {
  lined.size == staying.size and every at, piece in staying {
    lined[at] == piece
      or (not is_word(piece) and lined[at] == Token { ..piece, paragraph: lined[at].paragraph })
  }
}

// Moves the marks that a cut has stranded on a later line than the rest of their sentence.
part of punctuation

// A mark that has lost all the words before it on its line goes up to the rest of its sentence.
pub fn with_marks_moved_up(as_typed: [Token], written: [Token]) -> List<Token> {
  claim never panics
  claim only_marks_moved(result, as_typed)

  var moved = List<Token>()
  for done, piece in as_typed {
    invariant only_marks_moved(moved, as_typed[..done])

    paragraph = if moved.last() is some(before) and goes_up_to(before, piece, written) {
      before.paragraph
    } else {
      piece.paragraph
    }

    moved.push(Token { ..piece, paragraph })
  }

  moved
}

fn goes_up_to(before: Token, piece: Token, written: [Token]) -> Bool {
  if before.paragraph == piece.paragraph or is_word(piece) { return false }

  // A dash that was typed at the start of a line stays there.
  if not piece.is_stop and written.get(piece.at - 1)?.paragraph != piece.paragraph { return false }
  for at in before.at + 1..=piece.at {
    if ends_block(written, at) { return false }
  }

  true
}

// These are the same pieces in the same order, and each word is on the line where it was typed.
pub spec fn only_marks_moved(moved: [Token], as_typed: [Token]) -> Bool {
  moved.size == as_typed.size and every at, piece in as_typed {
    moved[at] == piece
      or (not is_word(piece) and moved[at] == Token { ..piece, paragraph: moved[at].paragraph })
  }
}

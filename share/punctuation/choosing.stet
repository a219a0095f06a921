// Chooses which punctuation is left after some cuts. That depends on all the passages that have
// gone, so it can't be settled when one is marked.
part of punctuation

// A `shortening` is the period in `p.m.,`, which the comma shows to be part of its word.
type Role = word | ending | pause | shortening | closer

fn role(all: [Token], at: Size) -> Role {
  claim (result is :word) == is_word(all[at])

  piece = all[at]
  if is_word(piece) { return :word }
  if is_all(piece.text, is_closer) { return :closer }
  if not ends_with(piece.text, is_ending) { return :pause }
  is_before_pause =
    all.get(at + 1) is some(next) and next.at == piece.at and not is_all(next.text, is_closer)
  if is_before_pause { :shortening } else { :ending }
}

type Fate =
  | kept
  | cut
  | cut_unless_needed  // It ends a sentence or a quotation that may begin before its passage.
  | reserved           // The sender chose its passage's punctuation, so it goes only with that.
  | cut_exactly

fn fate(all: [Token], at: Size, offers: [Passage], cuts: Size) -> Fate {
  proved require at < all.size and cuts <= offers.size
  claim result is :kept | :reserved or is_gone(all[at], offers[..cuts])
  claim if is_reserved(all[at], offers, cuts) { result is :reserved }
  claim if is_cut_exactly(all[at], offers, cuts) { result is :cut_exactly }

  index = offers.find_where(offer => offer.covers(all[at].at)) else return :kept
  passage = offers[index]
  release = release_of(passage.marked) else {
    return if index < cuts { :cut_exactly } else { :reserved }
  }

  if index >= cuts or release.is_stop_of_longer_sentence(all, at, passage) { return :kept }
  may_be_needed = match role(all, at) {
    :ending => release.ends_sentence(all, at, passage)
    :closer => is_left_open(all[..at], offers[..cuts])
    :word | :pause | :shortening => false
  }

  if may_be_needed { :cut_unless_needed } else { :cut }
}

fn is_left_open(before: [Token], gone: [Passage]) -> Bool {
  opening = before.last_where(piece => starts_with(piece, is_opener)) else return false
  not gone.any(passage => passage.covers(opening.at))
}

data Piece { token: Token, role: Role, fate: Fate }

fn Piece.is_uncut(self) -> Bool { @fate is :kept | :reserved }
fn Piece.is_uncut_word(self) -> Bool { @role is :word and @is_uncut() }

spec fn is_gone(piece: Token, gone: [Passage]) -> Bool {
  any passage in gone { passage.first <= piece.at <= passage.last }
}

// Whether this piece is in just one passage, which is still there and wasn't marked by its words.
pub spec fn is_reserved(piece: Token, offers: [Passage], cuts: Int) -> Bool {
  (any offer in offers { offer.covers(piece.at) }) and every index, offer in offers {
    not offer.covers(piece.at) or (index >= cuts and offer.marked is :unrecorded | :exactly)
  }
}

// Whether this piece is in just one passage, which has gone and wasn't marked by its words.
pub spec fn is_cut_exactly(piece: Token, offers: [Passage], cuts: Int) -> Bool {
  (any offer in offers { offer.covers(piece.at) }) and every index, offer in offers {
    not offer.covers(piece.at) or (index < cuts and offer.marked is :unrecorded | :exactly)
  }
}

// Whether this piece is in a passage that has gone, or there's such a passage in its block with
// no word left between them.
pub spec fn is_at_a_cut(all: [Token], at: Int, gone: [Passage], rules: Rules) -> Bool {
  require 0 <= at < all.size

  any cut in 0..all.size { touches(all, at, cut, gone, rules) }
}

spec fn touches(all: [Token], at: Int, cut: Int, gone: [Passage], rules: Rules) -> Bool {
  require 0 <= at < all.size and 0 <= cut < all.size

  is_gone(all[cut], gone)
    and (every next in min(at, cut) + 1..=max(at, cut) { not rules.ends_block(all, next) })
    and every between in min(at, cut) + 1..max(at, cut) {
      not is_word(all[between]) or is_gone(all[between], gone)
    }
}

// Returns the pieces of punctuation that are left once the first `cuts` passages have gone.
pub fn marks_after(tokens: [Token], offers: [Passage], cuts: Size) -> Set<Token> {
  proved require cuts <= offers.size
  claim never panics
  claim every token in tokens {
    is_word(token) or result.has(token) or not is_reserved(token, offers, cuts)
  }

  claim every at, token in tokens {
    is_word(token) or result.has(token) or is_at_a_cut(tokens, at, offers[..cuts], Rules(offers))
  }

  claim Rules(offers).restores_periods
    or every token in result { not is_cut_exactly(token, offers, cuts) }

  all = List.filled_by(tokens.size, at => Piece {
    token: tokens[at],
    role: role(tokens, at),
    fate: fate(tokens, at, offers, cuts),
  })

  rules = Rules(offers)

  // A stretch runs from a word that stays, or a block's start, to just before the next such.
  var marks = Set<Token>(), start: Size = 0
  for end in 1..=all.size {
    invariant start < end
    invariant rules.restores_periods
      or every token in marks { not is_cut_exactly(token, offers, cuts) }
    invariant every at in 0..start {
      is_word(tokens[at]) or marks.has(tokens[at]) or all[at].fate is not :reserved
    }

    invariant every at in start + 1..end {
      not all[at].is_uncut_word() and not rules.ends_block(tokens, at)
    }

    invariant every at in 0..start {
      is_word(tokens[at]) or marks.has(tokens[at]) or is_at_a_cut(tokens, at, offers[..cuts], rules)
    }

    is_end_of_block = rules.ends_block(tokens, end)
    if not is_end_of_block and not all[end].is_uncut_word() { continue }
    in_stretch = marks_in_stretch(all[start..end], is_end_of_block, rules)
    prove rules.restores_periods
      or every token in in_stretch { not is_cut_exactly(token, offers, cuts) }
    prove every at in start..end {
      is_word(tokens[at]) or in_stretch.has(tokens[at]) or all[at].fate is not :reserved
    }

    spec earlier = marks
    for i, token in in_stretch {
      invariant every mark: Token {
        marks.has(mark) == (earlier.has(mark) or in_stretch[..i].has(mark))
      }

      marks.add(token)
    }

    // If anything in a stretch is cut, then all of it is at that cut.
    spec cut = all[start..end].find_where(piece => not piece.is_uncut())
    prove if cut is some(offset) {
      every at in start..end { touches(tokens, at, start + offset, offers[..cuts], rules) }
    }

    start = end
  }

  marks
}

fn marks_in_stretch(stretch: [Piece], is_end_of_block: Bool, rules: Rules) -> List<Token> {
  claim rules.restores_periods or every token in result {
    any piece in stretch { piece.token == token and piece.fate is not :cut_exactly }
  }

  claim every piece in stretch {
    piece.role is :word or piece.fate is not :reserved or result.has(piece.token)
  }

  claim if stretch.all(piece => piece.is_uncut()) {
    every piece in stretch { piece.role is :word or result.has(piece.token) }
  }

  is_tidied = stretch.any(piece => piece.fate is :cut | :cut_unless_needed)
  chosen = chosen_mark(stretch, is_end_of_block)
  var marks = List<Token>()
  for at, piece in stretch {
    if piece.role is :word or rules.must_go(piece) { continue }
    stays = if not is_tidied or piece.fate is :reserved {
      piece.is_uncut()
    } else if piece.role is :closer {
      piece.is_uncut() or (piece.fate is :cut_unless_needed and chosen == at - 1)
    } else if piece.role is :shortening {
      at == 1 and stretch[0].is_uncut_word() and chosen.map(it => stretch[it].role) != :ending
    } else {
      chosen == at
    }

    if stays { marks.push(piece.token) }
  }

  marks
}

// Where words have gone, one mark at most follows the word before them. That's the end of its
// sentence, even from inside a passage, or else the last pause that's uncut.
fn chosen_mark(stretch: [Piece], is_end_of_block: Bool) -> Size? {
  if not stretch[0].is_uncut_word() { return none }
  needed = stretch.find_where(
    it => it.role is :ending and (it.is_uncut() or it.fate is :cut_unless_needed)
  ) else stretch.find_where(it => it.role is :pause and it.fate is :reserved)
  if needed is not none { return needed }

  // A block only ends with a pause if its sender ended it with one.
  pause = try stretch.find_last_where(it => it.role is :pause and it.is_uncut())
  if is_end_of_block and stretch[pause..].any(it => it.role is :word) { none } else { pause }
}

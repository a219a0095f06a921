// Which punctuation is left after some cuts. That depends on all the passages that have gone, so it
// can't be settled when one is marked.
//
// A saved notice has to read as its sender saw it. So a change that gives other answers here needs
// a new case of `Marked`, and has to leave the old ones as they read. as_printed.tests checks that.
part punctuation_as_saved
part punctuation_lemmas

import unicode
import ./wording { Passage }
import ./words
import ./words { Token }

fn is_ending(c: Char) -> Bool { c is '.' | '!' | '?' }
fn is_pause(c: Char) -> Bool { c is ',' | ';' | ':' | '…' | '-' | '–' | '—' }
fn is_opener(c: Char) -> Bool { c is '“' | '‘' | '«' | '"' | '\'' | '(' | '[' }
fn is_closer(c: Char) -> Bool { c is '”' | '’' | '»' | '"' | '\'' | ')' | ']' }

fn is_all(text: Str, is_wanted: fn(Char) -> Bool) -> Bool {
  unicode.split_suffix_where(text, is_wanted).0.is_empty()
}

fn starts_with(token: Token, is_wanted: fn(Char) -> Bool) -> Bool {
  not unicode.split_prefix_where(token.text, is_wanted).0.is_empty()
}

fn ends_with(text: Str, is_wanted: fn(Char) -> Bool) -> Bool {
  not unicode.split_suffix_where(text, is_wanted).1.is_empty()
}

// A dash or a comma with a space on each side isn't a stop, but nor is it a word.
pub fn is_word(token: Token) -> Bool {
  not token.is_stop and not is_all(token.text, c => is_ending(c) or is_pause(c))
}

// Whether `piece` is all of this word, apart from any punctuation at its end.
pub spec fn is_word_of(piece: Token, token: Token) -> Bool {
  is_word(piece) and (piece == token or piece == Token { ..token, text: parts(token.text).word })
}

data Parts { word: Str, ending: Str, pause: Str, closers: Str }

fn parts(text: Str) -> Parts {
  claim result.word + result.ending + result.pause + result.closers == text
  tested claim is_all(result.ending, is_ending)
    and is_all(result.pause, is_pause)
    and is_all(result.closers, is_closer)

  (unquoted, closers) = unicode.split_suffix_where(text, is_closer)
  (unpaused, pause) = unicode.split_suffix_where(unquoted, is_pause)
  (word, ending) = unicode.split_suffix_where(unpaused, is_ending)
  Parts { word, ending, pause, closers }
}

// Splits tokens further, so that the period in `Nan.”` or `p.m.,` can stay or go by itself. Each
// piece has its token's position.
pub fn pieces(tokens: [Token]) -> List<Token> {
  claim every token in tokens {
    if is_word(token) {
      any piece in result { is_word_of(piece, token) }
    }
  }

  // The pieces read just as the tokens do.
  claim words.joined(result) == words.joined(tokens)

  var all = List<Token>()
  for i, token in tokens {
    invariant words.joined(all) == words.joined(tokens[..i])
    invariant all.last()?.paragraph == tokens[..i].last()?.paragraph

    proof pieces_read_alike(all, token, [token])
    proof pieces_read_alike(all, token, pieces_of(token))

    // In `(Al Jr.), Bo` it's the comma that punctuates the sentence.
    all.append(if tokens.get(i + 1)?.is_stop == true { [token] } else { pieces_of(token) })
  }

  all
}

fn pieces_of(token: Token) -> List<Token> {
  claim if is_word(token) { result.size > 0 and is_word_of(result[0], token) }
  claim are_pieces_of(result, token)

  Parts { word, ending, pause, closers } = parts(token.text)
  first = Token { ..token, text: word }
  if (ending.is_empty() and pause.is_empty()) or not (token.is_stop or is_word(first)) {
    return [token]
  }

  var found: List<Token> = if word.is_empty() { [] } else { [first] }
  for text in [ending, pause, closers] {
    if not text.is_empty() { found.push(Token { ..token, text, is_stop: true }) }
  }

  found
}

// The first stands where the token did, and the rest follow it with no space.
spec fn are_pieces_of(found: [Token], token: Token) -> Bool {
  found.size > 0
    and found[0].is_stop == token.is_stop
    and (every i, piece in found {
      piece.at == token.at and piece.paragraph == token.paragraph and (i == 0 or piece.is_stop)
    })
    and found.flat_map(piece => piece.text.bytes) == token.text
}

// Whether a paragraph ends just before this position. Earlier rules ended one with every line.
fn is_break(all: [Token], at: Size, spans_lines: Bool) -> Bool {
  (some(last), some(next)) = (all.get(at - 1), all.get(at)) else return true
  next.paragraph != last.paragraph and not (spans_lines and carries_on(all[..at], next))
}

// Whether a sentence carries on into the line that `next` begins. README.md gives the limits.
fn carries_on(before: [Token], next: Token) -> Bool {
  last = before.last_where(token => not is_all(token.text, is_closer)) else return false
  text = unicode.split_suffix_where(last.text, is_closer).0
  if ends_with(text, c => c is ',' | ';' | ':') { return true }

  unopened = Token { ..next, text: unicode.split_prefix_where(next.text, is_opener).1 }
  not ends_with(text, c => is_ending(c) or is_pause(c)) and starts_with(unopened, unicode.is_lower)
}

// A `shortening` is the period in `p.m.,`, which the comma shows to be part of its word.
type Role = word | ending | pause | shortening | closer

fn role(all: [Token], at: Size) -> Role {
  claim (result is :word) == is_word(all[at])

  piece = all[at]
  if is_word(piece) { return :word }
  if is_all(piece.text, is_closer) { return :closer }
  if not ends_with(piece.text, is_ending) { return :pause }
  is_before_pause =
    all.get(at + 1) is some(next) and next.at == piece.at and not is_all(next.text, is_closer)
  if is_before_pause { :shortening } else { :ending }
}

type Fate =
  | kept
  | cut
  | cut_unless_needed  // It ends a sentence or a quotation that may begin before its passage.
  | reserved           // The sender chose its passage's punctuation, so it goes only with that.
  | cut_exactly

fn fate(all: [Token], at: Size, offers: [Passage], cuts: Size) -> Fate {
  proved require at < all.size and cuts <= offers.size
  claim result is :kept | :reserved or is_gone(all[at], offers[..cuts])
  claim if is_reserved(all[at], offers, cuts) { result is :reserved }
  claim if is_cut_exactly(all[at], offers, cuts) { result is :cut_exactly }

  index = offers.find_where(offer => offer.covers(all[at].at)) else return :kept
  if not offers[index].marked.is_by_words() {
    return if index < cuts { :cut_exactly } else { :reserved }
  }

  if index >= cuts or is_stop_of_longer_sentence(all, at, offers[index]) { return :kept }
  may_be_needed = match role(all, at) {
    :ending => ends_sentence(all, at, offers[index])
    :closer => is_left_open(all[..at], offers[..cuts])
    :word | :pause | :shortening => false
  }

  if may_be_needed { :cut_unless_needed } else { :cut }
}

// A passage that begins a line is given the stop after its last word. If its sentence began on an
// earlier line, that stop is the whole sentence's, as it would be on one line.
fn is_stop_of_longer_sentence(all: [Token], at: Size, passage: Passage) -> Bool {
  if passage.marked is not :by_words_3 or all.get(at)?.at != passage.last { return false }
  start = all.find_where(piece => piece.at == passage.first) else return false
  start > 0
    and all[start].paragraph != all[start - 1].paragraph
    and carries_on(all[..start], all[start])
    and all.all(piece => piece.at != passage.last or piece.is_stop)
}

fn is_left_open(before: [Token], gone: [Passage]) -> Bool {
  opening = before.last_where(piece => starts_with(piece, is_opener)) else return false
  not gone.any(passage => passage.covers(opening.at))
}

// A period that's inside a passage ends a sentence unless it looks like an abbreviation's.
// README.md gives the limits of that.
fn ends_sentence(all: [Token], at: Size, passage: Passage) -> Bool {
  next = all[at..].first_where(is_word) else return true
  is_quoted = all.get(at + 1)?.is_stop == true
  if next.paragraph != all[at].paragraph or (all[at].at == passage.last and not is_quoted) {
    return true
  }

  // The first rules let any mark be an abbreviation's. Small letters can still carry on a sentence
  // after a quotation, as in `said “Hello!” to her`.
  if not is_all(all[at].text, c => c == '.') and passage.marked is not :by_words {
    return not (is_quoted and starts_with(next, unicode.is_lower))
  }

  if starts_small(next) { return false }
  is_quoted
    or all[at].text != "."
    or not (all.get(at - 1) is some(word) and is_shortened(word.text))
}

fn starts_small(token: Token) -> Bool {
  starts_with(token, c => unicode.is_lower(c) or unicode.is_digit(c))
}

// That's a title, or a single letter such as an initial or the end of `p.m`.
fn is_shortened(word: Str) -> Bool {
  last = after_last_period(word)
  last is "St" | "Dr" | "Mr" | "Mrs" | "Ms" | "Rev"
    or (last.char_count() == 1 and is_all(last, unicode.is_letter))
}

fn after_last_period(word: Str) -> Str {
  unicode.split_suffix_where(unicode.trim_where(word, is_opener), c => c != '.').1
}

data Piece { token: Token, role: Role, fate: Fate }

fn Piece.is_uncut(self) -> Bool { @fate is :kept | :reserved }
fn Piece.is_uncut_word(self) -> Bool { @role is :word and @is_uncut() }

spec fn is_gone(piece: Token, gone: [Passage]) -> Bool {
  any passage in gone { passage.first <= piece.at <= passage.last }
}

// Whether this piece is in just one passage, which is still there and wasn't marked by its words.
pub spec fn is_reserved(piece: Token, offers: [Passage], cuts: Int) -> Bool {
  (any offer in offers { offer.covers(piece.at) }) and every index, offer in offers {
    not offer.covers(piece.at) or (index >= cuts and offer.marked is :unrecorded | :exactly)
  }
}

// Whether this piece is in just one passage, which has gone and wasn't marked by its words.
pub spec fn is_cut_exactly(piece: Token, offers: [Passage], cuts: Int) -> Bool {
  (any offer in offers { offer.covers(piece.at) }) and every index, offer in offers {
    not offer.covers(piece.at) or (index < cuts and offer.marked is :unrecorded | :exactly)
  }
}

pub fn has_first_rules(offers: [Passage]) -> Bool { offers.any(offer => offer.marked is :by_words) }

pub fn sentences_span_lines(offers: [Passage]) -> Bool {
  offers.any(offer => offer.marked is :by_words_3)
}

// Whether this piece is in a passage that has gone, or there's such a passage in its paragraph with
// no word left between them.
pub spec fn is_at_a_cut(all: [Token], at: Int, gone: [Passage], spans_lines: Bool) -> Bool {
  require 0 <= at < all.size

  any cut in 0..all.size { touches(all, at, cut, gone, spans_lines) }
}

spec fn touches(all: [Token], at: Int, cut: Int, gone: [Passage], spans_lines: Bool) -> Bool {
  require 0 <= at < all.size and 0 <= cut < all.size

  is_gone(all[cut], gone)
    and (every next in min(at, cut) + 1..=max(at, cut) { not is_break(all, next, spans_lines) })
    and every between in min(at, cut) + 1..max(at, cut) {
      not is_word(all[between]) or is_gone(all[between], gone)
    }
}

// Returns the pieces of punctuation that are left once the first `cuts` passages have gone.
pub fn left(tokens: [Token], offers: [Passage], cuts: Size) -> Set<Token> {
  proved require cuts <= offers.size
  claim never panics
  claim every token in tokens {
    is_word(token) or result.has(token) or not is_reserved(token, offers, cuts)
  }

  claim every at, token in tokens {
    is_word(token)
      or result.has(token)
      or is_at_a_cut(tokens, at, offers[..cuts], sentences_span_lines(offers))
  }

  claim has_first_rules(offers) or every token in result { not is_cut_exactly(token, offers, cuts) }

  all = List.filled_by(tokens.size, at => Piece {
    token: tokens[at],
    role: role(tokens, at),
    fate: fate(tokens, at, offers, cuts),
  })

  (by_first_rules, spans_lines) = (has_first_rules(offers), sentences_span_lines(offers))

  // A stretch runs from a word that stays, or a paragraph's start, to just before the next such.
  var marks = Set<Token>(), start: Size = 0
  for end in 1..=all.size {
    invariant start < end
    invariant by_first_rules or every token in marks { not is_cut_exactly(token, offers, cuts) }
    invariant every at in 0..start {
      is_word(tokens[at]) or marks.has(tokens[at]) or all[at].fate is not :reserved
    }

    invariant every at in start + 1..end {
      not all[at].is_uncut_word() and not is_break(tokens, at, spans_lines)
    }

    invariant every at in 0..start {
      is_word(tokens[at])
        or marks.has(tokens[at])
        or is_at_a_cut(tokens, at, offers[..cuts], spans_lines)
    }

    ends_paragraph = is_break(tokens, end, spans_lines)
    if not ends_paragraph and not all[end].is_uncut_word() { continue }
    staying = left_in(all[start..end], ends_paragraph, by_first_rules)
    prove by_first_rules or every token in staying { not is_cut_exactly(token, offers, cuts) }
    prove every at in start..end {
      is_word(tokens[at]) or staying.has(tokens[at]) or all[at].fate is not :reserved
    }

    spec earlier = marks
    for i, token in staying {
      invariant every mark: Token {
        marks.has(mark) == (earlier.has(mark) or staying[..i].has(mark))
      }

      marks.add(token)
    }

    // If anything in a stretch is cut, then all of it is at that cut.
    spec cut = all[start..end].find_where(piece => not piece.is_uncut())
    prove if cut is some(offset) {
      every at in start..end {
        touches(tokens, at, start + offset, offers[..cuts], spans_lines)
      }
    }

    start = end
  }

  marks
}

fn left_in(stretch: [Piece], ends_paragraph: Bool, by_first_rules: Bool) -> List<Token> {
  claim by_first_rules or every token in result {
    any piece in stretch { piece.token == token and piece.fate is not :cut_exactly }
  }

  claim every piece in stretch {
    piece.role is :word or piece.fate is not :reserved or result.has(piece.token)
  }

  claim if stretch.all(piece => piece.is_uncut()) {
    every piece in stretch { piece.role is :word or result.has(piece.token) }
  }

  is_tidied = stretch.any(piece => piece.fate is :cut | :cut_unless_needed)
  chosen = chosen_mark(stretch, ends_paragraph)
  var marks = List<Token>()
  for at, piece in stretch {
    if piece.role is :word { continue }

    // The first rules could give an abbreviation back a period that had been clicked and cut.
    if piece.fate is :cut_exactly and not by_first_rules { continue }
    stays = if not is_tidied or piece.fate is :reserved {
      piece.is_uncut()
    } else if piece.role is :closer {
      piece.is_uncut() or (piece.fate is :cut_unless_needed and chosen == at - 1)
    } else if piece.role is :shortening {
      at == 1 and stretch[0].is_uncut_word() and chosen.map(it => stretch[it].role) != :ending
    } else {
      chosen == at
    }

    if stays { marks.push(piece.token) }
  }

  marks
}

// Where words have gone, one mark at most follows the word before them. That's the end of its
// sentence, even from inside a passage, or else the last pause that's uncut.
fn chosen_mark(stretch: [Piece], ends_paragraph: Bool) -> Size? {
  if not stretch[0].is_uncut_word() { return none }
  needed = stretch.find_where(
    it => it.role is :ending and (it.is_uncut() or it.fate is :cut_unless_needed)
  ) else stretch.find_where(it => it.role is :pause and it.fate is :reserved)
  if needed is not none { return needed }

  // A paragraph only ends with a pause if its sender ended it with one.
  pause = try stretch.find_last_where(it => it.role is :pause and it.is_uncut())
  if ends_paragraph and stretch[pause..].any(it => it.role is :word) { none } else { pause }
}

// A mark that has lost all the words before it on its line goes up to the rest of its sentence.
pub fn closed_up(staying: [Token], written: [Token]) -> List<Token> {
  claim never panics
  claim is_closed_up(result, staying)

  var lined = List<Token>()
  for done, piece in staying {
    invariant is_closed_up(lined, staying[..done])

    paragraph = if lined.last() is some(before) and goes_up_to(before, piece, written) {
      before.paragraph
    } else {
      piece.paragraph
    }

    lined.push(Token { ..piece, paragraph })
  }

  lined
}

fn goes_up_to(before: Token, piece: Token, written: [Token]) -> Bool {
  if before.paragraph == piece.paragraph or is_word(piece) { return false }

  // A dash that was typed at the start of a line stays there.
  if not piece.is_stop and written.get(piece.at - 1)?.paragraph != piece.paragraph { return false }
  for at in before.at + 1..=piece.at {
    if is_break(written, at, true) { return false }
  }

  true
}

// These are the same pieces in the same order, and each word is on the line where it was typed.
pub spec fn is_closed_up(lined: [Token], staying: [Token]) -> Bool {
  lined.size == staying.size and every at, piece in staying {
    lined[at] == piece
      or (not is_word(piece) and lined[at] == Token { ..piece, paragraph: lined[at].paragraph })
  }
}

// Finds where a notice's sentences end, and where they carry on past the end of a line.
part of punctuation

// Whether a line ends just before this position, as it was typed.
fn ends_line(all: [Token], at: Size) -> Bool {
  (some(last), some(next)) = (all.get(at - 1), all.get(at)) else return true
  next.paragraph != last.paragraph
}

// Whether a block ends just before this position. That's a typed line, which is what
// `Token.paragraph` numbers, with any that its sentences carry on into. Tidying stays within one.
fn ends_block(all: [Token], at: Size) -> Bool {
  ends_line(all, at) and not (all.get(at) is some(next) and carries_on(all[..at], next))
}

// Whether a sentence carries on into the line that `next` begins. README.md gives the limits.
fn carries_on(before: [Token], next: Token) -> Bool {
  last = before.last_where(token => not is_all(token.text, is_closer)) else return false
  text = unicode.split_suffix_where(last.text, is_closer).0
  if ends_with(text, c => c is ',' | ';' | ':') { return true }

  unopened = Token { ..next, text: unicode.split_prefix_where(next.text, is_opener).1 }
  not ends_with(text, c => is_ending(c) or is_pause(c)) and starts_with(unopened, unicode.is_lower)
}

// A passage that begins a line is given the stop after its last word. If its sentence began on an
// earlier line, that stop is the whole sentence's, as it would be on one line.
fn is_stop_of_longer_sentence(all: [Token], at: Size, passage: Passage) -> Bool {
  if all.get(at)?.at != passage.last { return false }
  start = all.find_where(piece => piece.at == passage.first) else return false
  start > 0
    and all[start].paragraph != all[start - 1].paragraph
    and carries_on(all[..start], all[start])
    and all.all(piece => piece.at != passage.last or piece.is_stop)
}

// A period that's inside a passage ends a sentence unless it looks like an abbreviation's.
// README.md gives the limits of that.
fn ends_sentence(all: [Token], at: Size, passage: Passage) -> Bool {
  next = word_after_inner_mark(all, at, passage) else return true
  is_quoted = is_before_stop(all, at)

  // Small letters can carry on a sentence after a quotation, as in `said “Hello!” to her`.
  if not is_all(all[at].text, c => c == '.') {
    return not (is_quoted and starts_with(next, unicode.is_lower))
  }

  if starts_small(next) { return false }
  is_quoted
    or all[at].text != "."
    or not (all.get(at - 1) is some(word) and is_shortened(word.text))
}

// Returns the next word, unless this mark is the last thing in its passage or its line.
fn word_after_inner_mark(all: [Token], at: Size, passage: Passage) -> read Token? {
  next = try all[at..].first_where(is_word)
  ends_passage = all[at].at == passage.last and not is_before_stop(all, at)
  if next.paragraph != all[at].paragraph or ends_passage { none } else { next }
}

fn is_before_stop(all: [Token], at: Size) -> Bool { all.get(at + 1)?.is_stop == true }

fn starts_small(token: Token) -> Bool {
  starts_with(token, c => unicode.is_lower(c) or unicode.is_digit(c))
}

// That's a title, or a single letter such as an initial or the end of `p.m`.
fn is_shortened(word: Str) -> Bool {
  last = after_last_period(word)
  last is "St" | "Dr" | "Mr" | "Mrs" | "Ms" | "Rev"
    or (last.char_count() == 1 and is_all(last, unicode.is_letter))
}

fn after_last_period(word: Str) -> Str {
  unicode.split_suffix_where(unicode.trim_where(word, is_opener), c => c != '.').1
}

// What a sender writes and offers, and what's left of it after some cuts.
import ./punctuation
import ./words
import ./words { Token }

pub table Section | title: Str      | choice: Str {
  births          | "Births"        | "A birth"
  engagements     | "Engagements"   | "An engagement"
  marriages       | "Marriages"     | "A marriage"
  anniversaries   | "Anniversaries" | "An anniversary or a birthday"
  deaths          | "Deaths"        | "A death"
  in_memoriam     | "In Memoriam"   | "In memoriam"
  thanks          | "Thanks"        | "Thanks"
}

pub const max_offers = 12

pub type Heading = Text
  where not words.split(it).is_empty() and it.char_count() <= 80,
    "Enter a heading of up to 80 characters."

pub type Body = Text
  where not words.split(it).is_empty() and it.char_count() <= 1_500,
    "Write the notice, in up to 1,500 characters."

// Cutting a passage that was marked by its words tidies the punctuation around it. Any other takes
// just its own tokens. These names are saved, and punctuation/releases.stet says how they differ.
pub type Marked =
  | unrecorded  // The first release didn't record what was clicked, and never tidied.
  | by_words
  | exactly
  | by_words_2
  | by_words_3

pub fn Marked.is_by_words(self) -> Bool { self is :by_words | :by_words_2 | :by_words_3 }

// The tokens from `first` to `last`. It quotes them too, so that it can't be taken for other words.
pub data Passage { first: Size, last: Size, quote: Text, marked: Marked = :unrecorded }

pub fn Passage.new(tokens: [Token], first: Size, last: Size) -> Passage {
  require first <= last < tokens.size

  Passage { first, last, quote: words.join(tokens[first..last + 1]), marked: :exactly }
}

pub fn Passage.covers(self, at: Int) -> Bool { @first <= at <= @last }

pub fn Passage.overlaps(self, other: Passage) -> Bool {
  @first <= other.last and other.first <= @last
}

// Whether this quotes these tokens rightly, and has a word in it.
pub fn Passage.is_in(self, tokens: [Token]) -> Bool {
  if @first > @last or @last >= tokens.size { return false }
  quoted = tokens[@first..@last + 1]
  words.join(quoted) == @quote and words.count_for_saved_passages(quoted) > 0
}

// `offers` are the passages that may go, in the order that they may go. The heading is never cut.
pub data Wording { section: Section, heading: Heading, text: Body, offers: List<Passage> = [] }
  where problem_with(words.split(text), offers) is none,
    "The marked passages don't match the notice. Please mark them again."

// Says why these passages can't be offered together, or returns none if they can.
pub fn problem_with(tokens: [Token], offers: [Passage]) -> Str? {
  // Every saved notice has passed this, and the proofs of `State.rules` are lost without a claim.
  claim if result is none { offers.size <= max_offers }

  if offers.size > max_offers { return "You can mark up to 12 passages." }
  if not offers.all(offer => offer.is_in(tokens)) { return "A passage needs at least one word." }
  if not are_apart(offers) {
    return "That runs into a passage that you've already marked."
  }

  rest = without(tokens, offers)
  if words.count_for_saved_passages(rest) == 0
      or (tidies(offers) and not rest.any(punctuation.is_word)) {
    return "Some of the notice has to stay."
  }

  none
}

fn are_apart(offers: [Passage]) -> Bool {
  claim result == every i in 0..offers.size {
    every j in 0..i { not offers[i].overlaps(offers[j]) }
  }

  for i, offer in offers {
    if offers[..i].any(earlier => offer.overlaps(earlier)) { return false }
  }

  true
}

pub fn without(tokens: [Token], passages: [Passage]) -> List<Token> {
  tokens.filter(token => not passages.any(passage => passage.covers(token.at)))
}

fn tidies(passages: [Passage]) -> Bool { passages.any(passage => passage.marked.is_by_words()) }

// A notice's cuts are just a number: how many of its passages have gone, counting from the first.
// So a cut that wasn't offered, or one that's out of turn, can't even be written down.
pub fn Wording.tokens_after(self, cuts: Size) -> List<Token> {
  require cuts <= @offers.size
  spec as_typed = @left_on_typed_lines(words.split(@text), cuts)
  claim punctuation.only_marks_moved(result, as_typed)

  // Nothing moves unless a cut is tidied, nor in a notice that was sent under older rules.
  claim if not (tidies(@offers[..cuts]) and punctuation.Rules(@offers).spans_lines) {
    result == as_typed
  }

  written = words.split(@text)
  on_typed_lines = @left_on_typed_lines(written, cuts)
  if tidies(@offers[..cuts]) and punctuation.Rules(@offers).spans_lines {
    punctuation.with_marks_moved_up(on_typed_lines, written)
  } else {
    on_typed_lines
  }
}

// Gives what's left of its tokens, each still on the line where it was typed.
fn Wording.left_on_typed_lines(self, written: [Token], cuts: Size) -> List<Token> {
  require cuts <= @offers.size
  proved require written == words.split(@text)
  spec taken = @offers[..cuts]
  spec is_exact = every offer in taken { offer.marked is :unrecorded | :exactly }
  spec split_further = punctuation.pieces(written)
  spec rules = punctuation.Rules(@offers)

  // It's the sender's tokens, in their order, less those in the first `cuts` passages. That's how
  // everything that the first release saved still reads.
  claim if is_exact {
    result == written.filter(token => not taken.any(it => it.first <= token.at <= it.last))
  }

  // If it's tidied, that still goes for the words, and the punctuation is some of the sender's own.
  claim is_exact
    or result.filter(punctuation.is_word) == split_further.filter(piece => {
      punctuation.is_word(piece) and not taken.any(it => it.first <= piece.at <= it.last)
    })

  claim is_exact or result == split_further.filter(piece => result.has(piece))

  // Tidying only takes punctuation that's at a cut. Any other stays.
  claim is_exact or every at, piece in split_further {
    result.has(piece) or punctuation.is_at_a_cut(split_further, at, taken, rules)
  }

  // Punctuation that the sender clicked goes no sooner than its own passage.
  claim is_exact or every piece in split_further {
    result.has(piece) or not punctuation.is_reserved(piece, @offers, cuts)
  }

  // And it does go then, unless the notice is tidied by the first rules.
  claim is_exact or rules.restores_periods or every piece in result {
    punctuation.is_word(piece) or not punctuation.is_cut_exactly(piece, @offers, cuts)
  }

  // A word that wasn't offered is never lost.
  claim every token in written {
    not punctuation.is_word(token)
      or (any offer in @offers { offer.first <= token.at <= offer.last })
      or any piece in result { punctuation.is_word_of(piece, token) }
  }

  gone = @offers[..cuts]
  if not tidies(gone) { return without(written, gone) }

  pieces = punctuation.pieces(written)
  sifted(pieces, gone, punctuation.marks_after(pieces, @offers, cuts))
}

// Only the passages decide which words go, whatever `marks` are.
fn sifted(pieces: [Token], gone: [Passage], marks: Set<Token>) -> List<Token> {
  claim result.filter(punctuation.is_word) == pieces.filter(piece => {
    punctuation.is_word(piece) and not gone.any(it => it.first <= piece.at <= it.last)
  })

  claim result == pieces.filter(piece => result.has(piece))
  claim every piece in pieces {
    not punctuation.is_word(piece) or result.has(piece) == not gone.any(it => it.covers(piece.at))
  }

  claim every piece in pieces {
    punctuation.is_word(piece) or result.has(piece) == marks.has(piece)
  }

  pieces.filter(piece => {
    if punctuation.is_word(piece) {
      not gone.any(it => it.covers(piece.at))
    } else {
      marks.has(piece)
    }
  })
}

pub fn Wording.text_after(self, cuts: Size) -> Text {
  require cuts <= @offers.size

  words.join(@tokens_after(cuts))
}

// No word of a passage goes while any of one that the sender put before it is still there.
pub proof fn passages_go_in_order(
  wording: Wording,
  cuts: Size,
  earlier: Size,
  later: Size,
  gone: Token,
  other: Token,
) {
  require cuts <= wording.offers.size and earlier < later < wording.offers.size
  require words.split(wording.text).has(gone) and punctuation.is_word(gone)
  require not wording.tokens_after(cuts).any(piece => piece.at == gone.at)
  require wording.offers[later].covers(gone.at) and wording.offers[earlier].covers(other.at)
  claim not (punctuation.is_word(other) and wording.tokens_after(cuts).has(other))
}

// For a notice that's written in the source, such as a sample. It offers these quotes, in order.
pub fn offering_quotes(section: Section, heading: Text, text: Text, quotes: [Str]) -> Wording {
  tokens = words.split(text)
  offers = quotes.map(quote => find_passage(tokens, quote) else panic("a notice misquotes itself"))
  Wording { section, heading, text, offers }
}

// Returns the first passage that reads as `quote` does.
pub fn find_passage(tokens: [Token], quote: Str) -> Passage? {
  for first in 0..tokens.size {
    for last in first..tokens.size {
      passage = Passage(tokens, first, last)
      if passage.quote == quote { return passage }
      if not quote.starts_with(passage.quote) { break }
    }
  }

  none
}

// What a sender writes and offers, and what's left of it after some cuts.
import ./words
import ./words { Token }

pub table Section | title: Str      | choice: Str {
  births          | "Births"        | "A birth"
  engagements     | "Engagements"   | "An engagement"
  marriages       | "Marriages"     | "A marriage"
  anniversaries   | "Anniversaries" | "An anniversary or a birthday"
  deaths          | "Deaths"        | "A death"
  in_memoriam     | "In Memoriam"   | "In memoriam"
  thanks          | "Thanks"        | "Thanks"
}

pub const max_offers = 12

pub type Heading = Text
  where not words.split(it).is_empty() and it.char_count() <= 80,
    "Enter a heading of up to 80 characters."

pub type Body = Text
  where not words.split(it).is_empty() and it.char_count() <= 1_500,
    "Write the notice, in up to 1,500 characters."

// The tokens from `first` to `last`. It quotes them too, so that it can't be taken for other words.
pub data Passage { first: Size, last: Size, quote: Text }

pub fn Passage.new(tokens: [Token], first: Size, last: Size) -> Passage {
  require first <= last < tokens.size

  Passage { first, last, quote: words.join(tokens[first..last + 1]) }
}

pub fn Passage.covers(self, at: Int) -> Bool { @first <= at <= @last }

pub fn Passage.overlaps(self, other: Passage) -> Bool {
  @first <= other.last and other.first <= @last
}

// Whether this quotes these tokens rightly, and has a word in it.
pub fn Passage.is_in(self, tokens: [Token]) -> Bool {
  if @first > @last or @last >= tokens.size { return false }
  quoted = tokens[@first..@last + 1]
  words.join(quoted) == @quote and words.count(quoted) > 0
}

// `offers` are the passages that may go, in the order that they may go. The heading is never cut.
pub data Wording { section: Section, heading: Heading, text: Body, offers: List<Passage> = [] }
  where problem_with(words.split(text), offers) is none,
    "The marked passages don't match the notice. Please mark them again."

// Says why these passages can't be offered together, or returns none if they can.
pub fn problem_with(tokens: [Token], offers: [Passage]) -> Str? {
  if offers.size > max_offers { return "You can mark up to 12 passages." }
  if not offers.all(offer => offer.is_in(tokens)) { return "A passage needs at least one word." }
  if not are_apart(offers) {
    return "That runs into a passage that you've already marked."
  }

  if words.count(without(tokens, offers)) == 0 { return "Some of the notice has to stay." }
  none
}

fn are_apart(offers: [Passage]) -> Bool {
  claim result == every i in 0..offers.size {
    every j in 0..i { not offers[i].overlaps(offers[j]) }
  }

  for i, offer in offers {
    if offers[..i].any(earlier => offer.overlaps(earlier)) { return false }
  }

  true
}

pub fn without(tokens: [Token], passages: [Passage]) -> List<Token> {
  tokens.filter(token => not passages.any(passage => passage.covers(token.at)))
}

// A notice's cuts are just a number: how many of its passages have gone, counting from the first.
// So a cut that wasn't offered, or one that's out of turn, can't even be written down.
pub fn Wording.kept(self, cuts: Size) -> List<Token> {
  require cuts <= @offers.size
  spec written = words.split(@text)
  spec taken = @offers[..cuts]

  // It's the sender's tokens, in their order, less those in the first `cuts` passages.
  claim result == written.filter(token => not taken.any(it => it.first <= token.at <= it.last))

  // A word that wasn't offered is never lost.
  claim every token in written {
    result.has(token) or any offer in @offers { offer.first <= token.at <= offer.last }
  }

  without(words.split(@text), @offers[..cuts])
}

pub fn Wording.text_after(self, cuts: Size) -> Text {
  require cuts <= @offers.size

  words.join(@kept(cuts))
}

// No word of a passage goes while any of one that the sender put before it is still there.
pub proof fn passages_go_in_order(
  wording: Wording,
  cuts: Size,
  earlier: Size,
  later: Size,
  gone: Token,
  other: Token,
) {
  require cuts <= wording.offers.size and earlier < later < wording.offers.size
  require words.split(wording.text).has(gone) and not wording.kept(cuts).has(gone)
  require wording.offers[later].covers(gone.at) and wording.offers[earlier].covers(other.at)
  claim not wording.kept(cuts).has(other)
}

// For a notice that's written in the source, such as a sample. It offers these quotes, in order.
pub fn offering_quotes(section: Section, heading: Text, text: Text, quotes: [Str]) -> Wording {
  tokens = words.split(text)
  offers = quotes.map(quote => find_passage(tokens, quote) else panic("a notice misquotes itself"))
  Wording { section, heading, text, offers }
}

// Returns the first passage that reads as `quote` does.
pub fn find_passage(tokens: [Token], quote: Str) -> Passage? {
  for first in 0..tokens.size {
    for last in first..tokens.size {
      passage = Passage(tokens, first, last)
      if passage.quote == quote { return passage }
      if not quote.starts_with(passage.quote) { break }
    }
  }

  none
}

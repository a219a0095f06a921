// Three releases have tidied punctuation, and a saved notice keeps the rules that it was sent
// under. The other parts have today's rules, and this has every way in which older ones differ.
part of punctuation

// What a form gives a passage that's marked by clicking words.
pub const by_words_today = Marked.by_words_3

// - `spans_lines`: A sentence can carry on past the end of a line. Without this, every line ends
//   its sentence, and no mark moves to another line.
// - `doubts_any_mark`: Inside a passage, even "!" or "?" is taken for an abbreviation's if a small
//   letter or a digit follows it.
// - `restores_periods`: An abbreviation can get back a period that was clicked and cut, when the
//   cut beside it is tidied.
table Release    | spans_lines: Bool | doubts_any_mark: Bool | restores_periods: Bool {
  today          | true              | false                 | false
  second_to_tidy | false             | false                 | false
  first_to_tidy  | false             | true                  | true
}

table release_of(marked: Marked) -> Release? {
  :by_words_3             => :today
  :by_words_2             => :second_to_tidy
  :by_words               => :first_to_tidy
  :exactly or :unrecorded => none
}

// ## What's decided for each passage

fn Release.ends_sentence(self, all: [Token], at: Size, passage: Passage) -> Bool {
  is_doubted = @doubts_any_mark
    and word_after_inner_mark(all, at, passage) is some(next)
    and starts_small(next)
  not is_doubted and ends_sentence(all, at, passage)
}

fn Release.is_stop_of_longer_sentence(self, all: [Token], at: Size, passage: Passage) -> Bool {
  @spans_lines and is_stop_of_longer_sentence(all, at, passage)
}

// ## What's decided for a whole notice

// No form mixes two releases' passages, but the server accepts that. The notice then has each of
// these that any of its passages has.
pub data Rules { spans_lines: Bool, restores_periods: Bool }

pub fn Rules.new(offers: [Passage]) -> Rules {
  claim result.spans_lines == any offer in offers { offer.marked is :by_words_3 }
  claim result.restores_periods == any offer in offers { offer.marked is :by_words }

  Rules {
    spans_lines: offers.any(offer => release_of(offer.marked)?.spans_lines == true),
    restores_periods: offers.any(offer => release_of(offer.marked)?.restores_periods == true),
  }
}

fn Rules.ends_block(self, all: [Token], at: Size) -> Bool {
  if @spans_lines { ends_block(all, at) } else { ends_line(all, at) }
}

// Punctuation that was clicked goes with its passage, whatever is tidied around it.
fn Rules.must_go(self, piece: Piece) -> Bool {
  piece.fate is :cut_exactly and not @restores_periods
}

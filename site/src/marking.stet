// Turns a sender's clicks into passages, and keeps those on their words while the text is edited.
import diff
import ../../share/punctuation
import ../../share/punctuation { by_words_today }
import ../../share/wording
import ../../share/wording { Marked, Passage, Wording }
import ../../share/words
import ../../share/words { Token }

// Returns the passage between two tokens, which may come in either order.
pub fn passage_between(tokens: [Token], offers: [Passage], one: Size, other: Size) -> Passage {
  require one < tokens.size and other < tokens.size

  passage = with_its_stop(tokens, offers, min(one, other), max(one, other))
  is_by_words = punctuation.is_word(tokens[one]) and punctuation.is_word(tokens[other])
  Passage { ..passage, marked: if is_by_words { by_words_today } else { :exactly } }
}

// If cutting just these tokens would leave a stop astray, as in "Bo and Cy,." this takes that too.
fn with_its_stop(tokens: [Token], offers: [Passage], first: Size, last: Size) -> Passage {
  exact = Passage(tokens, first, last)
  is_before_stop = tokens.get(last + 1)?.is_stop == true
  if tokens[first].is_stop or not is_before_stop { return exact }

  tidied = if starts_sentence(tokens, first) {
    Passage(tokens, first, last + 1)
  } else if first > 0 and tokens[first - 1].is_stop {
    Passage(tokens, first - 1, last)
  } else {
    return exact
  }

  if offers.any(offer => offer.overlaps(tidied)) { exact } else { tidied }
}

fn starts_sentence(tokens: [Token], at: Size) -> Bool {
  previous = tokens.get(at - 1) else return true
  previous.paragraph != tokens[at].paragraph
    or (previous.is_stop and previous.text.chars.list().any(c => c is '.' | '!' | '?'))
}

// Returns what a form previews and sends. `saved` is the notice that it's revising, which reads as
// it did until it's changed. Otherwise an older release's passages are tidied as new ones are.
pub fn to_send(written: Wording, saved: read Wording?) -> Wording {
  claim if saved == written { result == written }
  claim result.text == written.text and result.offers.size == written.offers.size
  claim every i, offer in written.offers {
    result.offers[i] == Passage { ..offer, marked: result.offers[i].marked }
  }

  if saved == written { return written }
  tokens = words.split(written.text)
  offers = written.offers.map(offer => Passage { ..offer, marked: how_marked(tokens, offer) })
  if wording.problem_with(tokens, offers) is none { Wording { ..written, offers } } else { written }
}

// If it wasn't recorded, a passage was marked by its words if clicking those would give it.
fn how_marked(tokens: [Token], offer: Passage) -> Marked {
  if offer.marked.is_by_words() { return by_words_today }
  if offer.marked is not :unrecorded { return offer.marked }
  own = tokens.filter(token => offer.covers(token.at) and punctuation.is_word(token))
  (some(first), some(last)) = (own.first(), own.last()) else return :exactly

  // It didn't take its stop if another passage had that.
  ends = (offer.first, offer.last)
  clicked = with_its_stop(tokens, [], first.at, last.at)
  if ends == (first.at, last.at) or ends == (clicked.first, clicked.last) {
    by_words_today
  } else {
    :exactly
  }
}

// Returns where each passage is after an edit. One whose own words were edited is dropped, since
// the sender never offered the new ones.
pub fn carry(offers: [Passage], before: [Token], after: [Token]) -> List<Passage> {
  // A mark keeps its quote. That it isn't the same words somewhere else is only tested.
  claim every passage in result {
    any offer in offers { offer.quote == passage.quote }
  }

  moves = unchanged_tokens(before, after)
  var carried = List<Passage>()
  for offer in offers {
    passage = moved(offer, before, moves) else continue
    carried.push(passage)
    if wording.problem_with(after, carried) is not none { _ = carried.pop() }
  }

  carried
}

// This follows one of the passage's words, since one comma is much like another.
fn moved(offer: Passage, before: [Token], moves: Map<Size, Size>) -> Passage? {
  word = try before.first_where(it => offer.covers(it.at) and not it.is_stop and moves.has(it.at))
  shift = Int(try moves.get(word.at)) - word.at
  Passage {
    ..offer,
    first: try Size.of(offer.first + shift),
    last: try Size.of(offer.last + shift),
  }
}

// Maps each token that the edit surely left alone to its new position. Where words repeat, the two
// texts may not show which one stayed, and comparing them from either end then gives two answers.
fn unchanged_tokens(before: [Token], after: [Token]) -> Map<Size, Size> {
  from_the_end = matched(before.reversed(), after.reversed())
  var moves = matched(before, after)
  moves.retain((from, to) => from_the_end.get(from) == to)
  moves
}

fn matched(before: [Token], after: [Token]) -> Map<Size, Size> {
  var moves = Map<Size, Size>()
  for change in diff.items(before.map(it => copy it.text), after.map(it => copy it.text)) {
    if change is :same(from, to) { moves[before[from].at] = after[to].at }
  }

  moves
}

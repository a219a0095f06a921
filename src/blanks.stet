// The ways in which a notice could be printed as a blank, though it isn't empty. Older releases
// saved such notices, so this can't be part of Wording's `where`.
import json
import ../share/wording
import ../share/wording { Body, Heading, Wording }
import ../share/words

// Each is refused in the words that an empty one is, at this field of its form.
pub table Blank | field: Str | message: Str {
  heading       | "heading"  | empty_heading
  text          | "text"     | empty_text
  what_stays    | "text"     | nothing_left
}

const empty_heading = refusal_of_empty<Heading>()
const empty_text = refusal_of_empty<Body>()
const nothing_left = wording.problem_with([], []) else panic("that leaves no word")

// A `where`'s message has to be written in place, so this asks the type for it.
fn refusal_of_empty<T: json.Json + Owned>() -> Text {
  _ = json.decode<T>(`""`) catch refusal { return "{refusal.reason}" }
  panic("an empty one is refused")
}

pub fn find(written: Wording) -> Blank? {
  if not words.can_be_seen(written.heading) { return :heading }
  if not words.can_be_seen(written.text) { return :text }
  if written.offers.is_empty() { return none }

  rest = wording.without(words.split(written.text), written.offers)
  if words.count_as_read(rest) == 0 { :what_stays } else { none }
}

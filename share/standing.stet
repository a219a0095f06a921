// How far a notice has got with the editor.

// Columns count from 0. Within one, a notice with a lower `order` is higher up.
pub data Place { column: Size, order: Size }

pub type Reason = Text
  where not it.is_blank() and it.char_count() <= 300,
    "Tell the sender why, in up to 300 characters."

// Only an approved notice has anywhere to keep cuts.
pub type Standing =
  | waiting
  | approved(place: Place, cuts: Size)
  | revised(place: Place)  // It keeps its place on the page while it waits to be approved again.
  | left_out(reason: Reason)

pub fn Standing.place(self) -> Place? {
  match self {
    :approved(place, _) | :revised(place) => place
    :waiting | :left_out(_) => none
  }
}

pub fn Standing.cuts(self) -> Size {
  if self is :approved(_, cuts) { cuts } else { 0 }
}

pub fn Standing.after_revision(self) -> Standing {
  claim result.cuts() == 0 and result.needs_review() and result.place() == @place()

  if @place() is some(place) { :revised(place) } else { :waiting }
}

pub fn Standing.needs_review(self) -> Bool { self is :waiting | :revised(_) }

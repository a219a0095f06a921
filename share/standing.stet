// How far a notice has got with the editor.

// Columns count from 0. Within one, a notice with a lower `order` is higher up.
pub data Place { column: Size, order: Order }

// Orders compare as the numbers of a book's sections do, so [2, 0] comes between [2] and [3].
// There's always one between two others, and so moving a notice never renumbers its neighbors.
pub type Order = List<Int>

pub fn order_between(above: Order?, below: Order?) -> Order {
  low = above else []
  if below is some(high) and high.size > low.size and high[..low.size] == low {
    low + [high[low.size] - 1]
  } else if below is none {
    [(low.first() else 0) + 1]
  } else {
    low + [0]
  }
}

pub type Reason = Text
  where not it.is_blank() and it.char_count() <= 300,
    "Tell the sender why, in up to 300 characters."

// Only an approved notice has anywhere to keep cuts.
pub type Standing =
  | waiting
  | approved(place: Place, cuts: Size)
  | revised(place: Place)  // It keeps its place on the page while it waits to be approved again.
  | left_out(reason: Reason)

pub fn Standing.place(self) -> Place? {
  match self {
    :approved(place, _) | :revised(place) => place
    :waiting | :left_out(_) => none
  }
}

pub spec fn Standing.is_in_column(self, index: Int) -> Bool {
  match self {
    :approved(place, _) | :revised(place) => place.column == index
    :waiting | :left_out(_) => false
  }
}

pub fn Standing.cuts(self) -> Size {
  // Nothing is cut from a notice that an editor hasn't approved.
  claim result == 0 or self is :approved(_, _)

  if self is :approved(_, cuts) { cuts } else { 0 }
}

pub fn Standing.after_revision(self) -> Standing {
  claim result.cuts() == 0 and result.needs_review() and result.place() == @place()

  if @place() is some(place) { :revised(place) } else { :waiting }
}

pub fn Standing.moved_to(self, place: Place) -> Standing {
  claim result.place() == place and result.cuts() == @cuts()

  if self is :revised(_) { :revised(place) } else { :approved(place, @cuts()) }
}

pub fn Standing.uncut(self) -> Standing {
  claim result.cuts() == 0 and result.place() == @place()
  claim result.needs_review() == @needs_review() and result.stage() == @stage()

  if self is :approved(place, _) { :approved(place, 0) } else { copy self }
}

pub fn Standing.needs_review(self) -> Bool { self is :waiting | :revised(_) }

// Whether a notice is on its way to print, whatever its place and its cuts.
pub type Stage = waiting | on_page | left_out

pub fn Standing.stage(self) -> Stage {
  claim (result is :on_page) == (@place() is not none)
  claim (result is :left_out) == (self is :left_out(_))

  match self {
    :waiting => :waiting
    :approved(_, _) | :revised(_) => :on_page
    :left_out(_) => :left_out
  }
}

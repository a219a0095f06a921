// Chooses a whole page's column breaks and cuts together, for notices that are in a given order.
part layouts_lemmas

import ./columns
import ./columns { Divider }
import ./page_size { PageSize }
import ./trims { Trim }
import ./wording { Section }

// A notice, and the lengths that it's allowed to have.
pub data Item { section: Section, choices: List<Trim> }

// Where a notice goes, and at what length. A layout has a spot for each item.
pub data Spot { column: Size, divider: Divider, trim: Trim }

// Of the layouts that lose the fewest words, this is one whose heaviest loss to a single notice is
// smallest. Of those, it has the most notices in the first column, then in the second, and so on.
pub fn kindest(items: [Item], size: PageSize) -> List<Spot>? {
  claim is_kindest(result, items, size)

  // One search can't break both ties. It keeps only the best way to begin a page, and a beginning
  // that spares one notice is no better once a later notice has lost more.
  gentlest = try search(items, size, :gentlest)
  heaviest = gentlest.map(spot => spot.trim.words_lost).max() else 0
  no_heavier = items.map(item => Item {
    ..item,
    choices: item.choices.filter(trim => trim.words_lost <= heaviest),
  })

  // The first layout is still allowed, so the second loses no more words than it does.
  prove fits(gentlest, no_heavier, size)
  prove every other: List<Spot> {
    not fits(other, no_heavier, size) or fits(other, items, size)
  }

  search(no_heavier, size, :leftmost)
}

// A layout fits, and none that fits loses fewer words. If there's no layout, none fits.
pub spec fn is_kindest(found: List<Spot>?, items: [Item], size: PageSize) -> Bool {
  (if found is some(spots) { fits(spots, items, size) }) and every other: List<Spot> {
    if fits(other, items, size) {
      found is some(spots) and words_lost(spots) <= words_lost(other)
    }
  }
}

pub spec fn fits(spots: [Spot], items: [Item], size: PageSize) -> Bool {
  spots.size == items.size and fits_so_far(spots, items, size)
}

// The items read down each column from the left, each at one of its lengths and under the right
// divider, and no column runs over.
spec fn fits_so_far(spots: [Spot], items: [Item], size: PageSize) -> Bool {
  spots.size <= items.size
    and (every at, spot in spots {
      above = if at > 0 and spots[at - 1].column == spot.column {
        some(items[at - 1].section)
      } else {
        none
      }

      spot.column < size.columns
        and (at == 0 or spots[at - 1].column <= spot.column)
        and items[at].choices.has(spot.trim)
        and spot.divider == columns.divider(above, items[at].section)
    })
    and every column in 0..size.columns { height(spots, column) <= size.depth }
}

pub spec fn height(spots: [Spot], column: Int) -> Int {
  spots.sum(spot => if spot.column == column { spot.divider.lines + spot.trim.lines } else { 0 })
}

pub spec fn words_lost(spots: [Spot]) -> Int { spots.sum(spot => spot.trim.words_lost) }

// Decides between layouts that lose as many words as each other.
type TieBreak = gentlest | leftmost

// Returns a layout's penalty once it has this spot as well. The lower penalty wins a tie.
fn TieBreak.with_spot(self, penalty: Int, spot: Spot, size: PageSize) -> Int {
  match self {
    :gentlest => max(penalty, spot.trim.words_lost)

    // A column holds fewer notices than it has lines, so one more in it outweighs all to its right.
    :leftmost => penalty - Int(size.depth).pow(size.columns - 1 - spot.column)
  }
}

// A layout of the first so many items.
data Beginning { spots: List<Spot> = [], words_lost: Int = 0, penalty: Int = 0 }

// The best beginning that ends in each column, for each number of lines that it may take there.
type Beginnings = List<List<Beginning?>>

fn search(items: [Item], size: PageSize, ties: TieBreak) -> List<Spot>? {
  claim is_kindest(result, items, size)

  var best: Beginnings = List.filled(size.columns, List.filled(size.depth + 1, some(Beginning {})))
  for next in 0..items.size {
    invariant are_best(best, items, next, size)

    best = List.filled_by(size.columns, column => {
      List.filled_by(size.depth + 1, room => extended(best, items, next, column, room, size, ties))
    })

    // However many notices are left, the page is already full.
    if best.all(by_room => by_room[size.depth] is none) {
      prove every other: List<Spot> { not fits(other, items, size) } by {
        begins_somewhere(other, best, items, next + 1, size)
      }

      return none
    }
  }

  prove every other: List<Spot> {
    if fits(other, items, size) {
      any by_room in best {
        by_room[size.depth] is some(page) and page.words_lost <= words_lost(other)
      }
    }
  } by {
    begins_somewhere(other, best, items, items.size, size)
  }

  pages = best.filter_map(by_room => copy by_room[size.depth])
  pages.min_by(page => (page.words_lost, page.penalty))?.spots
}

// Adds the item at `next` to whichever beginning is best along with it. It goes in `column`, which
// then has to take at most `room` lines.
fn extended(
  best: Beginnings,
  items: [Item],
  next: Size,
  column: Size,
  room: Size,
  size: PageSize,
  ties: TieBreak,
) -> Beginning? {
  proved require next < items.size and column < size.columns and room <= size.depth
  proved require are_best(best, items, next, size)
  claim is_best(result, items, next + 1, column, room, size)

  found = best_step(best, items, next, column, room, size, ties)
  prove every other: List<Spot> {
    if begins(other, items, next + 1, column, room, size) {
      found is some(step) and step.words_lost <= words_lost(other)
    }
  } by {
    ends_in_a_step(other, found, best, items, next, column, room, size)
  }

  step = try found
  earlier = best[step.from][step.room] else panic("the step was taken from it")
  proof step_fits(earlier.spots, step, items, next, column, room, size)
  Beginning {
    spots: earlier.spots + [step.spot],
    words_lost: step.words_lost,
    penalty: step.penalty,
  }
}

// One more spot, after the best beginning that takes `room` lines of the column `from`.
data Step { from: Size, room: Size, spot: Spot, words_lost: Int, penalty: Int }

// This tries each of the item's lengths, below the last item and at the top of a new column.
fn best_step(
  best: Beginnings,
  items: [Item],
  next: Size,
  column: Size,
  room: Size,
  size: PageSize,
  ties: TieBreak,
) -> Step? {
  proved require next < items.size and column < size.columns and room <= size.depth
  proved require best.size == size.columns
    and every by_room in best { by_room.size == size.depth + 1 }
  claim if result is some(step) {
    is_step(step, items, next, column, room, size) and is_after(step, best)
  }

  claim every from in 0..=column {
    every trim in items[next].choices {
      beats(result, best, items, next, column, room, size, from, trim)
    }
  }

  var found: Step? = none
  for from in 0..=column {
    invariant if found is some(step) {
      is_step(step, items, next, column, room, size) and is_after(step, best)
    }

    invariant every tried in 0..from {
      every trim in items[next].choices {
        beats(found, best, items, next, column, room, size, tried, trim)
      }
    }

    divider = divider_after(from, column, items, next)
    for done, trim in items[next].choices {
      invariant if found is some(step) {
        is_step(step, items, next, column, room, size) and is_after(step, best)
      }

      invariant every tried in 0..from {
        every other in items[next].choices {
          beats(found, best, items, next, column, room, size, tried, other)
        }
      }

      invariant every other in items[next].choices[..done] {
        beats(found, best, items, next, column, room, size, from, other)
      }

      left = Size.of(room - divider.lines - trim.lines) else continue
      earlier_room = if from == column { left } else { Size(size.depth) }
      earlier = best[from][earlier_room] else continue
      words_lost = earlier.words_lost + trim.words_lost
      if found is some(step) and step.words_lost < words_lost { continue }
      spot = Spot { column, divider, trim }
      penalty = ties.with_spot(earlier.penalty, spot, size)
      if found is some(step) and step.words_lost == words_lost and step.penalty <= penalty {
        continue
      }

      found = Step { from: Size(from), room: earlier_room, spot, words_lost, penalty }
    }
  }

  found
}

// Gives the divider above the item at `next`, if the one before it is in the column `from`.
fn divider_after(from: Int, column: Int, items: [Item], next: Size) -> Divider {
  require next < items.size

  above = if from == column { items.get(next - 1)?.section } else { none }
  columns.divider(above, items[next].section)
}

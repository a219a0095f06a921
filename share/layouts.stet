// Chooses a whole page's column breaks and cuts together, for notices that are in a given order.
import ./columns
import ./columns { Divider }
import ./page_size { PageSize }
import ./trims { Trim }
import ./wording { Section }

// A notice, and the lengths that it's allowed to have.
pub data Item { section: Section, choices: List<Trim> }

// Where a notice goes, and at what length. A layout has a spot for each item.
pub data Spot { column: Size, divider: Divider, trim: Trim }

pub fn height(spots: [Spot], column: Int) -> Int {
  spots.sum(spot => if spot.column == column { spot.divider.lines + spot.trim.lines } else { 0 })
}

pub fn words_lost(spots: [Spot]) -> Int { spots.sum(spot => spot.trim.words_lost) }

// Of the layouts that lose the fewest words, this is one whose heaviest loss to a single notice is
// smallest. Of those, it has the most notices in the first column, then in the second, and so on.
pub fn kindest(items: [Item], size: PageSize) -> List<Spot>? {
  claim is_kindest(result, items, size)

  // One search can't break both ties. It keeps only the best way to begin a page, and a beginning
  // that spares one notice is no better once a later notice has lost more.
  gentlest = try search(items, size, :gentlest)
  heaviest = gentlest.map(spot => spot.trim.words_lost).max() else 0
  no_heavier = items.map(item => Item {
    ..item,
    choices: item.choices.filter(trim => trim.words_lost <= heaviest),
  })

  search(no_heavier, size, :leftmost)
}

// A layout fits, and none that fits loses fewer words. If there's no layout, none fits.
pub spec fn is_kindest(found: List<Spot>?, items: [Item], size: PageSize) -> Bool {
  (if found is some(spots) { fits(spots, items, size) }) and every other: List<Spot> {
    if fits(other, items, size) {
      found is some(spots) and words_lost(spots) <= words_lost(other)
    }
  }
}

// The items read down each column from the left, each at one of its lengths and under the right
// divider, and no column runs over.
pub spec fn fits(spots: [Spot], items: [Item], size: PageSize) -> Bool {
  spots.size == items.size
    and (every at, spot in spots {
      is_at_top = at == 0 or spots[at - 1].column != spot.column
      above = if is_at_top { none } else { some(items[at - 1].section) }
      spot.column < size.columns
        and (every earlier in 0..at { spots[earlier].column <= spot.column })
        and items[at].choices.has(spot.trim)
        and spot.divider == columns.divider(above, items[at].section)
    })
    and every column in 0..size.columns { height(spots, column) <= size.depth }
}

// Decides between layouts that lose as many words as each other.
type TieBreak = gentlest | leftmost

// Returns a layout's penalty once it has this spot as well. The lower penalty wins a tie.
fn TieBreak.with_spot(self, penalty: Int, spot: Spot, size: PageSize) -> Int {
  match self {
    :gentlest => max(penalty, spot.trim.words_lost)

    // A column holds fewer notices than it has lines, so one more in it outweighs all to its right.
    :leftmost => penalty - Int(size.depth).pow(size.columns - 1 - spot.column)
  }
}

// A layout of the first so many items.
data Beginning { spots: List<Spot> = [], words_lost: Int = 0, penalty: Int = 0 }

// The best beginning that ends in each column, for each number of lines that it may take there.
type Beginnings = List<List<Beginning?>>

fn search(items: [Item], size: PageSize, ties: TieBreak) -> List<Spot>? {
  var best: Beginnings = List.filled(size.columns, List.filled(size.depth + 1, some(Beginning {})))
  for next in 0..items.size {
    best = List.filled_by(size.columns, column => {
      List.filled_by(size.depth + 1, room => extended(best, items, next, column, room, size, ties))
    })

    // However many notices are left, the page is already full.
    if best.all(by_room => by_room[size.depth] is none) { return none }
  }

  pages = best.filter_map(by_room => copy by_room[size.depth])
  pages.min_by(page => (page.words_lost, page.penalty))?.spots
}

// Adds the item at `next` to whichever beginning is best along with it. It goes in `column`, which
// then has to take at most `room` lines.
fn extended(
  best: Beginnings,
  items: [Item],
  next: Size,
  column: Size,
  room: Size,
  size: PageSize,
  ties: TieBreak,
) -> Beginning? {
  var found: Step? = none
  for from in 0..=column {
    above = if from == column { items.get(next - 1)?.section } else { none }
    divider = columns.divider(above, items[next].section)
    for trim in items[next].choices {
      left = Size.of(room - divider.lines - trim.lines) else continue
      earlier = best[from][if from == column { left } else { size.depth }] else continue
      words_lost = earlier.words_lost + trim.words_lost
      if found is some(step) and step.words_lost < words_lost { continue }
      spot = Spot { column, divider, trim }
      penalty = ties.with_spot(earlier.penalty, spot, size)
      if found is some(step) and step.words_lost == words_lost and step.penalty <= penalty {
        continue
      }

      found = Step { earlier: earlier.spots[..], spot, words_lost, penalty }
    }
  }

  step = try found
  Beginning {
    spots: step.earlier + [step.spot],
    words_lost: step.words_lost,
    penalty: step.penalty,
  }
}

// This borrows the earlier spots, so that they're only copied for the step that wins.
data Step { earlier: [Spot], spot: Spot, words_lost: Int, penalty: Int }

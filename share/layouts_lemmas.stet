// Why the search in layouts.stet misses no layout, and finds only those that fit.
part of layouts

// These spots lay out the first `count` items, and end within `room` lines of this column.
spec fn begins(
  spots: [Spot],
  items: [Item],
  count: Int,
  column: Int,
  room: Int,
  size: PageSize,
) -> Bool {
  spots.size == count
    and fits_so_far(spots, items, size)
    and (count == 0 or spots[count - 1].column == column)
    and height(spots, column) <= room
}

spec fn is_best(
  found: Beginning?,
  items: [Item],
  count: Int,
  column: Int,
  room: Int,
  size: PageSize,
) -> Bool {
  (if found is some(it) {
    begins(it.spots, items, count, column, room, size) and it.words_lost == words_lost(it.spots)
  })
    and every other: List<Spot> {
      if begins(other, items, count, column, room, size) {
        found is some(it) and it.words_lost <= words_lost(other)
      }
    }
}

spec fn are_best(best: Beginnings, items: [Item], count: Int, size: PageSize) -> Bool {
  best.size == size.columns and every column, by_room in best {
    by_room.size == size.depth + 1
      and every room, found in by_room { is_best(found, items, count, column, room, size) }
  }
}

spec fn is_step(
  step: Step,
  items: [Item],
  next: Size,
  column: Int,
  room: Int,
  size: PageSize,
) -> Bool {
  left = room - step.spot.divider.lines - step.spot.trim.lines
  next < items.size
    and step.from <= column
    and step.spot.column == column
    and items[next].choices.has(step.spot.trim)
    and step.spot.divider == divider_after(step.from, column, items, next)
    and left >= 0
    and step.room == if step.from == column { left } else { size.depth }
}

spec fn is_after(step: Step, best: Beginnings) -> Bool {
  step.from < best.size
    and step.room < best[step.from].size
    and best[step.from][step.room] is some(earlier)
    and step.words_lost == earlier.words_lost + step.spot.trim.words_lost
}

// If the next item can have this trim after a beginning that ends in `from`, `found` is as good.
spec fn beats(
  found: Step?,
  best: Beginnings,
  items: [Item],
  next: Size,
  column: Int,
  room: Int,
  size: PageSize,
  from: Int,
  trim: Trim,
) -> Bool {
  require next < items.size
    and 0 <= from < best.size
    and room <= size.depth
    and best[from].size == size.depth + 1

  left = room - divider_after(from, column, items, next).lines - trim.lines
  if left >= 0 and best[from][if from == column { left } else { size.depth }] is some(earlier) {
    found is some(step) and step.words_lost <= earlier.words_lost + trim.words_lost
  }
}

proof fn later_columns_are_empty(spots: [Spot], column: Int) {
  require every at in 1..spots.size { spots[at - 1].column <= spots[at].column }
  require spots.is_empty() or spots[spots.size - 1].column < column
  claim height(spots, column) == 0

  if not spots.is_empty() { later_columns_are_empty(spots[..spots.size - 1], column) }
}

proof fn step_fits(
  earlier: [Spot],
  step: Step,
  items: [Item],
  next: Size,
  column: Size,
  room: Size,
  size: PageSize,
) {
  require column < size.columns and room <= size.depth
  require is_step(step, items, next, column, room, size)
  require begins(earlier, items, next, step.from, step.room, size)
  claim begins(earlier + [step.spot], items, next + 1, column, room, size)

  if step.from < column { later_columns_are_empty(earlier, column) }
}

proof fn fewer_still_fit(spots: [Spot], items: [Item], count: Size, size: PageSize) {
  require fits_so_far(spots, items, size) and count <= spots.size
  claim fits_so_far(spots[..count], items, size)

  prove every column in 0..size.columns { height(spots[..count], column) <= height(spots, column) }
}

// Any beginning is a shorter one and then a step that the search tries.
proof fn ends_in_a_step(
  other: List<Spot>,
  found: Step?,
  best: Beginnings,
  items: [Item],
  next: Size,
  column: Size,
  room: Size,
  size: PageSize,
) {
  require next < items.size and column < size.columns and room <= size.depth
  require are_best(best, items, next, size)
  require every from in 0..=column {
    every trim in items[next].choices {
      beats(found, best, items, next, column, room, size, from, trim)
    }
  }

  claim if begins(other, items, next + 1, column, room, size) {
    found is some(step) and step.words_lost <= words_lost(other)
  }

  if not begins(other, items, next + 1, column, room, size) { return }
  (earlier, last) = (other[..next], other[next])
  from = if next == 0 { column } else { other[next - 1].column }
  left = room - last.divider.lines - last.trim.lines
  earlier_room = if from == column { left } else { size.depth }
  fewer_still_fit(other, items, next, size)
  prove other == earlier + [last]
  prove height(other, column) == height(earlier, column) + last.divider.lines + last.trim.lines
  prove height(earlier, column) >= 0
  prove begins(earlier, items, next, from, earlier_room, size)
  prove is_best(best[from][earlier_room], items, next, from, earlier_room, size)
  prove beats(found, best, items, next, column, room, size, from, last.trim)
}

proof fn begins_somewhere(
  other: List<Spot>,
  best: Beginnings,
  items: [Item],
  count: Size,
  size: PageSize,
) {
  require count <= items.size and are_best(best, items, count, size)
  claim if fits(other, items, size) {
    any by_room in best {
      by_room[size.depth] is some(it) and it.words_lost <= words_lost(other[..count])
    }
  }

  if not fits(other, items, size) { return }
  column = if count == 0 { 0 } else { other[count - 1].column }
  fewer_still_fit(other, items, count, size)
  prove begins(other[..count], items, count, column, size.depth, size)
  prove is_best(best[column][size.depth], items, count, column, size.depth, size)
}

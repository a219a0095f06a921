// Chooses the cuts for one column, whose notices are settled. layouts.stet does a whole page.
import ./trims { Trim }

// One trim for each notice.
pub data Selection { trims: List<Trim> = [], words_lost: Int = 0 }

// Picks one of each notice's choices, so that together they take at most `room` lines and lose the
// fewest words. Taking the cheapest cut each time wouldn't do: one that saves two lines can cost
// less than two that each save one.
//
// Of selections that lose as many words, it's the one whose last notice has the choice that's
// listed first, and then the same for the notice before that, and so on.
pub fn kindest(choices: [List<Trim>], room: Size) -> Selection? {
  claim is_kindest(result, choices, room)
  claim if result is some(found) { wins_ties(found.trims, choices, room) }

  // The kindest selection for the notices so far, for each number of lines that they might be
  // given.
  var selections: List<Selection?> = List.filled(room + 1, some(Selection {}))
  for done in 0..choices.size {
    invariant selections.size == room + 1
    invariant every lines in 0..=room { is_kindest(selections[lines], choices[..done], lines) }
    invariant every lines in 0..=room {
      if selections[lines] is some(found) { wins_ties(found.trims, choices[..done], lines) }
    }

    selections = List.filled_by(room + 1, lines => extended(selections, choices, done, lines))
  }

  selections[room]
}

// Adds the notice at `next` to whichever of `selections` loses the fewest words along with it.
fn extended(selections: [Selection?], choices: [List<Trim>], next: Size, room: Size) -> Selection? {
  proved require room < selections.size and next < choices.size
  proved require every lines in 0..=room { is_kindest(selections[lines], choices[..next], lines) }
  proved require every lines in 0..=room {
    if selections[lines] is some(found) { wins_ties(found.trims, choices[..next], lines) }
  }

  claim is_kindest(result, choices[..next + 1], room)
  claim if result is some(found) { wins_ties(found.trims, choices[..next + 1], room) }

  var best: Selection? = none
  for tried, trim in choices[next] {
    invariant if best is some(selection) { is_selection(selection, choices[..next + 1], room) }
    invariant if best is some(selection) { wins_ties(selection.trims, choices[..next + 1], room) }
    invariant every other in choices[next][..tried] {
      if other.lines <= room and selections[room - other.lines] is some(rest) {
        best is some(selection) and selection.words_lost <= rest.words_lost + other.words_lost
      }
    }

    if trim.lines > room { continue }
    rest = selections[room - trim.lines] else continue
    words_lost = rest.words_lost + trim.words_lost
    if best is some(selection) and selection.words_lost <= words_lost { continue }
    best = Selection { trims: rest.trims + [trim], words_lost }
  }

  best
}

// A selection fits, and no way of fitting loses fewer words. If there's no selection, there's no
// way at all.
spec fn is_kindest(found: Selection?, choices: [List<Trim>], room: Int) -> Bool {
  (if found is some(selection) { is_selection(selection, choices, room) })
    and every words_lost: Int {
      if can_fit(choices, room, words_lost) {
        found is some(selection) and selection.words_lost <= words_lost
      }
    }
}

spec fn is_selection(selection: Selection, choices: [List<Trim>], room: Int) -> Bool {
  selection.trims.size == choices.size
    and (every i in 0..choices.size { choices[i].has(selection.trims[i]) })
    and selection.trims.sum(trim => trim.lines) <= room
    and selection.trims.sum(trim => trim.words_lost) == selection.words_lost
}

// None of the last notice's choices that are listed before its own could fit for as few words. The
// same goes for the notices before it, in the lines that it leaves them.
spec fn wins_ties(trims: [Trim], choices: [List<Trim>], room: Int) -> Bool {
  decreases choices.size

  if trims.size != choices.size { return false }
  if choices.is_empty() { return true }
  last = choices.size - 1
  words_lost = trims.sum(trim => trim.words_lost)
  wins_ties(trims[..last], choices[..last], room - trims[last].lines)
    and any at, own in choices[last] {
      own == trims[last] and every other in choices[last][..at] {
        not can_fit(choices[..last], room - other.lines, words_lost - other.words_lost)
      }
    }
}

// Whether some choice for each notice takes at most `room` lines, and loses at most this many
// words.
spec fn can_fit(choices: [List<Trim>], room: Int, words_lost: Int) -> Bool {
  decreases choices.size

  if choices.is_empty() { return room >= 0 and words_lost >= 0 }
  last = choices.size - 1
  any trim in choices[last] {
    trim.lines <= room
      and trim.words_lost <= words_lost
      and can_fit(choices[..last], room - trim.lines, words_lost - trim.words_lost)
  }
}

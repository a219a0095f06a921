// What the page proposes for a column: the smallest cuts that make it fit, or else the most words
// that it has room to put back.
import ./columns
import ./columns { Entry, Version }
import ./selections
import ./trims
import ./trims { Trim }

pub data Change { version: Version, from: Trim, to: Trim }

// Both of these are negative if the change puts words back.
pub fn Change.lines_saved(self) -> Int { Int(@from.lines) - @to.lines }
pub fn Change.words_cut(self) -> Int { Int(@to.words_lost) - @from.words_lost }

pub fn for_column(stack: [Entry], depth: Int) -> List<Change> {
  // Each change leaves one of these notices with cuts that save a line.
  claim every change in result { saves_a_line(change, stack) }

  // It cuts more if the column runs over, and otherwise puts words back.
  claim every change in result { goes_onward(change, stack, columns.height(stack) > depth) }

  // It never touches a notice that's kept whole.
  claim every change in result { is_for_unmarked(change, stack) }

  // A revised notice can't be cut until it's approved, and the others shouldn't pay for that.
  if stack.any(entry => entry.standing.needs_review()) { return [] }

  is_over = columns.height(stack) > depth
  choices = stack.map(entry => choices_for(entry, is_over))
  var changes = List<Change>()
  for at, to in choose(choices, depth - columns.divider_lines(stack)) {
    invariant every change in changes {
      saves_a_line(change, stack)
        and goes_onward(change, stack, is_over)
        and is_for_unmarked(change, stack)
    }

    from = Trim(stack[at].wording, stack[at].standing.cuts())
    if to != from {
      prove choices[at].has(to)
      prove trims.is_worthwhile(stack[at].wording, to.cuts) and is_onward(stack[at], to, is_over)
      changes.push(Change { version: stack[at].version(), from, to })
    }
  }

  changes
}

spec fn saves_a_line(change: Change, stack: [Entry]) -> Bool {
  any entry in stack {
    change.version == entry.version() and trims.may_be_cut(entry.wording, change.to.cuts)
  }
}

spec fn goes_onward(change: Change, stack: [Entry], is_over: Bool) -> Bool {
  any entry in stack {
    change.version == entry.version() and is_onward(entry, change.to, is_over)
  }
}

spec fn is_for_unmarked(change: Change, stack: [Entry]) -> Bool {
  any entry in stack {
    change.version == entry.version() and not entry.is_kept_whole
  }
}

spec fn is_onward(entry: Entry, to: Trim, is_over: Bool) -> Bool {
  if is_over { to.cuts > entry.standing.cuts() } else { to.cuts < entry.standing.cuts() }
}

// The cuts that an editor has accepted are their decision, so a proposal only adds to those, or
// only gives them back, and never swaps one for another.
fn choices_for(entry: Entry, is_over: Bool) -> List<Trim> {
  spec as_it_stands = Trim(entry.wording, entry.standing.cuts())
  claim result.has(as_it_stands)
  claim every trim in result {
    trim == as_it_stands
      or (trims.is_worthwhile(entry.wording, trim.cuts) and is_onward(entry, trim, is_over))
  }

  claim if entry.is_kept_whole { result.size == 1 }

  cuts = entry.standing.cuts()
  current = Trim(entry.wording, cuts)
  if entry.is_kept_whole { return [current] }
  others = trims.worthwhile(entry.wording)
    .filter(it => if is_over { it.cuts > cuts } else { it.cuts < cuts })

  // `kindest` gives a tie to the choice that's listed first, so even "* * *" comes back when
  // there's room.
  others.filter(it => restores_no_word(it, current))
    + [current]
    + others.filter(it => not restores_no_word(it, current))
}

fn restores_no_word(trim: Trim, current: Trim) -> Bool {
  trim.cuts < current.cuts and trim.words_lost == current.words_lost
}

// If nothing makes the column fit, this gets it as close as it can.
fn choose(choices: [List<Trim>], room: Int) -> List<Trim> {
  claim result.size == choices.size and every at, trim in result { choices[at].has(trim) }

  if Size.of(room) is some(lines) and selections.kindest(choices, lines) is some(kindest) {
    return kindest.trims
  }

  choices.map(options => options.min_by(trim => trim.lines) else panic("it can stay as it is"))
}

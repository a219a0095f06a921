// The lengths that a notice can be cut to, and the kindest way to make several of them fit.
import ./typeset
import ./wording { Wording, without }
import ./words

// A notice as it would be after this many cuts.
pub data Trim { cuts: Size, lines: Size, words_lost: Size }

pub fn Trim.new(wording: Wording, cuts: Size) -> Trim {
  require cuts <= wording.offers.size
  claim result.cuts == cuts and result.lines == line_count(wording, cuts)

  tokens = words.split(wording.text)
  words_lost =
    words.count_as_read(tokens) - words.count_as_read(without(tokens, wording.offers[..cuts]))
  Trim { cuts, lines: line_count(wording, cuts), words_lost }
}

fn line_count(wording: Wording, cuts: Size) -> Size {
  require cuts <= wording.offers.size

  typeset.set(wording, cuts).lines()
}

// Cutting words often just leaves a shorter last line. So a number of cuts is only worth making if
// it gives fewer lines than any smaller number does. No cuts at all always counts.
pub fn is_worthwhile(wording: Wording, cuts: Size) -> Bool {
  claim result
    == (cuts <= wording.offers.size
      and every fewer in 0..cuts { line_count(wording, cuts) < line_count(wording, fewer) })

  if cuts > wording.offers.size { return false }
  lines = line_count(wording, cuts)
  for fewer in 0..cuts {
    if line_count(wording, fewer) <= lines { return false }
  }

  true
}

// This is `is_worthwhile`, for a proof that doesn't know that setting the notice will return.
pub spec fn may_be_cut(wording: Wording, cuts: Size) -> Bool {
  if is_worthwhile(wording, cuts) returns saves_a_line { saves_a_line }
}

// Gives the whole notice first, and then each shorter one.
pub fn worthwhile(wording: Wording) -> List<Trim> {
  claim every trim in result { is_worthwhile(wording, trim.cuts) }
  claim every trim in result { trim.lines == line_count(wording, trim.cuts) }
  claim every trim in result { trim == Trim(wording, trim.cuts) }
  claim every cuts in 0..=wording.offers.size {
    if is_worthwhile(wording, cuts) {
      any trim in result { trim.cuts == cuts }
    }
  }

  var trims = List<Trim>()
  for cuts in 0..=wording.offers.size {
    invariant every fewer in 0..cuts {
      any trim in trims { trim.lines <= line_count(wording, fewer) }
    }

    trim = Trim(wording, cuts)
    if trims.all(longer => trim.lines < longer.lines) { trims.push(trim) }
  }

  trims
}

// One trim for each notice.
pub data Plan { trims: List<Trim> = [], words_lost: Int = 0 }

// Picks one of each notice's choices, so that together they take at most `room` lines and lose the
// fewest words. Taking the cheapest cut each time wouldn't do: one that saves two lines can cost
// less than two that each save one.
pub fn kindest(choices: [List<Trim>], room: Size) -> Plan? {
  claim is_kindest(result, choices, room)

  // The kindest plan for the notices so far, for each number of lines that they might be given.
  var plans: List<Plan?> = List.filled(room + 1, some(Plan {}))
  for done in 0..choices.size {
    invariant plans.size == room + 1
    invariant every lines in 0..=room { is_kindest(plans[lines], choices[..done], lines) }

    plans = List.filled_by(room + 1, lines => extended(plans, choices, done, lines))
  }

  plans[room]
}

// Adds the notice at `next` to whichever of `plans` loses the fewest words along with it.
fn extended(plans: [Plan?], choices: [List<Trim>], next: Size, room: Size) -> Plan? {
  proved require room < plans.size and next < choices.size
  proved require every lines in 0..=room { is_kindest(plans[lines], choices[..next], lines) }
  claim is_kindest(result, choices[..next + 1], room)

  var best: Plan? = none
  for tried, trim in choices[next] {
    invariant if best is some(plan) { is_plan(plan, choices[..next + 1], room) }
    invariant every other in choices[next][..tried] {
      if other.lines <= room and plans[room - other.lines] is some(rest) {
        best is some(plan) and plan.words_lost <= rest.words_lost + other.words_lost
      }
    }

    if trim.lines > room { continue }
    rest = plans[room - trim.lines] else continue
    words_lost = rest.words_lost + trim.words_lost
    if best is some(plan) and plan.words_lost <= words_lost { continue }
    best = Plan { trims: rest.trims + [trim], words_lost }
  }

  best
}

// A plan fits, and no way of fitting loses fewer words. If there's no plan, there's no way at all.
spec fn is_kindest(found: Plan?, choices: [List<Trim>], room: Int) -> Bool {
  (if found is some(plan) { is_plan(plan, choices, room) }) and every words_lost: Int {
    if can_fit(choices, room, words_lost) { found is some(plan) and plan.words_lost <= words_lost }
  }
}

spec fn is_plan(plan: Plan, choices: [List<Trim>], room: Int) -> Bool {
  plan.trims.size == choices.size
    and (every i in 0..choices.size { choices[i].has(plan.trims[i]) })
    and plan.trims.sum(trim => trim.lines) <= room
    and plan.trims.sum(trim => trim.words_lost) == plan.words_lost
}

// Whether some choice for each notice takes at most `room` lines, and loses at most this many
// words.
spec fn can_fit(choices: [List<Trim>], room: Int, words_lost: Int) -> Bool {
  decreases choices.size

  if choices.is_empty() { return room >= 0 and words_lost >= 0 }
  last = choices.size - 1
  any trim in choices[last] {
    trim.lines <= room
      and trim.words_lost <= words_lost
      and can_fit(choices[..last], room - trim.lines, words_lost - trim.words_lost)
  }
}

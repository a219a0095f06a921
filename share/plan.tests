import ./columns
import ./helpers/examples { abel, bell, cox, day, lee, offering, roe }
import ./wording { Wording }

// Its id is its surname.
fn entry(wording: Wording, standing: Standing = :waiting, is_kept_whole: Bool = false) -> Entry {
  Entry { id: wording.heading.cut(',').0, revision: 1, wording, standing, is_kept_whole }
}

fn planned(entries: [Entry], column_count: Int, depth: Int) -> Outcome {
  outcome(in_order(candidates(entries), :a_to_z), PageSize { columns: column_count, depth })
}

// Gives each column's notices, the words that they lose, and its spare lines.
fn summary(outcome: Outcome) -> List<Text> {
  :fits(plan) = outcome else panic("there's no plan")
  List.filled_by(plan.size.columns, column => {
    names = plan.notices.filter(it => it.spot.column == column).map(it => {
      lost = it.spot.trim.words_lost
      if lost == 0 { copy it.version.id } else { "{it.version.id}-{lost}" }
    })

    (names + ["({plan.spare(column)})"]).join(" ")
  })
}

test "the break goes where it costs the fewest words, and a marked notice is never cut" {
  others = [entry(bell()), entry(abel())]
  expect summary(planned([entry(cox())] + others, 2, 10)) == ["ABEL (4)", "BELL COX-2 (0)"]
  expect summary(planned([entry(cox(), is_kept_whole: true)] + others, 2, 10))
    == ["ABEL BELL-5 (0)", "COX (4)"]
}

test "of plans that lose as many words, it's the one in which nobody loses as much" {
  entries = [bell(), cox(), day()].map(wording => entry(wording))
  expect summary(planned(entries, 1, 14)) == ["BELL COX-2 DAY-2 (0)"]
}

test "a passage with no word is cut if that gets another notice into the first column" {
  entries = [
    entry(offering("ABEL, Ann", "Died on Monday.\n* * *\nAt rest.", ["* * *"])),
    entry(offering("BELL, Bo", "Died on Monday.\nFuneral on Friday.\nAt rest.", [])),
  ]
  (depth, cuts) = each((10, 1), (11, 0))
  :fits(plan) = planned(entries, 2, depth) else never
  expect plan.notices.map(it => (it.spot.column, it.spot.trim.cuts)) == [(0, cuts), (0, 0)]
  expect plan.words_lost() == 0
}

const top = Place { column: 0, order: [] }

test "a plan starts from the full text, and has nothing that's left out" {
  entries = [entry(cox(), :approved(top, 1)), entry(abel(), :left_out("Late.")), entry(bell())]
  expect summary(planned(entries, 3, 10)) == ["BELL (4)", "COX (4)", "(10)"]
  expect summary(planned([], 1, 10)) == ["(10)"]
}

test "there's no plan while a revision on the page is unapproved" {
  entries = [entry(cox(), :revised(top)), entry(abel()), entry(bell(), :revised(top))]
  expect planned(entries, 2, each(10, 200)) == :unapproved(["BELL", "COX"])
}

test "notices that can't fit get a depth that would do, and those to leave out" {
  marked = [abel(), bell()].map(wording => entry(wording, is_kept_whole: true))
  expect planned([entry(roe())] + marked, 1, 10) == :too_long(14, ["ABEL", "BELL"])
  lifted = [roe(), abel(), bell()].map(wording => entry(wording))
  expect planned(lifted, 1, 10) == :too_long(12, ["ABEL", "BELL", "ROE"])
  expect planned(List.filled(68, entry(roe())), 1, 10) == :too_long(none, [])
}

type Few = Int where 0 <= it <= 5
data Drawn { wording: Few, is_placed: Bool, is_kept_whole: Bool, order: Few }
type Edition = List<Drawn> where it.size <= 8

test "the desk measures an accepted plan's columns just as the plan did" (
  drawn: Edition,
  ordering: Ordering,
  more_depth: Few,
) {
  wordings = [abel(), bell(), cox(), day(), lee(), roe()]
  var entries = List.filled_by(drawn.size, at => {
    Drawn { wording, is_placed, is_kept_whole, order } = drawn[at]
    standing: Standing = if is_placed {
      :approved(Place { column: order % 3, order: [order] }, 0)
    } else {
      :waiting
    }

    Entry { ..entry(wordings[wording], standing, is_kept_whole), id: "{at}" }
  })

  size = PageSize { columns: 3, depth: 10 + more_depth }
  :fits(plan) = outcome(in_order(candidates(entries), ordering), size) else return
  for edit entry in entries {
    entry.standing =
      plan.standing(plan.notices.find_where(it => it.version.id == entry.id) else never)
  }

  stacks = List.filled_by(size.columns, index => columns.column(entries, index))
  expect stacks.flat_map(stack => stack.map(it => copy it.id))
    == plan.notices.map(it => copy it.version.id)
  for index, stack in stacks {
    expect size.depth - columns.height(stack) == plan.spare(index) >= 0
  }

  expect entries.sum(it => Trim(it.wording, it.standing.cuts()).words_lost) == plan.words_lost()
}

// The page as it was just before a plan was accepted, and what undoing that makes of each notice.
import ../share/columns { Entry }
import ../share/standing { Place, Standing }
import ../share/trims

// It has none of a notice's words, so that withdrawing one leaves no copy of them.
pub data Placed { revision: Int, place: Place, cuts: Size }

// `plan_id` is new each time that a plan is accepted, even if it's the same plan again.
pub data EarlierPage { plan_id: Text, notices: Map<Text, Placed> }  // by notice id

// No plan is accepted while a revision on the page is unapproved, so this misses none.
pub fn EarlierPage.new(plan_id: Str, entries: [Entry]) -> EarlierPage {
  var notices = Map<Text, Placed>()
  for entry in entries {
    :approved(place, cuts) = entry.standing else continue
    notices[entry.id] = Placed { revision: entry.revision, place, cuts }
  }

  EarlierPage { plan_id, notices }
}

// What undoing makes of a notice, given how it stands now.
pub fn EarlierPage.standing(self, entry: Entry) -> Standing {
  if entry.standing is :left_out(_) { return copy entry.standing }
  was = @notices.get(entry.id) else return :waiting

  // The approval and the cuts that it had were for other words.
  if entry.revision != was.revision {
    return if entry.standing.needs_review() { :revised(was.place) } else { :approved(was.place, 0) }
  }

  // A release that sets type differently could leave those cuts saving no line.
  may_be_cut = not entry.is_kept_whole and trims.is_worthwhile(entry.wording, was.cuts)
  :approved(was.place, if may_be_cut { was.cuts } else { 0 })
}

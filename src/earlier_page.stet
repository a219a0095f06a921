// The page as it was just before a plan was accepted, and what undoing that makes of each notice.
// That's all that "the earlier page" means. For an older release's data, see old_data.stet.
import ../share/columns { Entry }
import ../share/standing { Place, Standing }
import ../share/trims

// It has none of a notice's words, so that withdrawing one leaves no copy of them.
pub data Placed { revision: Int, place: Place, cuts: Size }

// `plan_id` is new each time that accepting a plan changes the page, even to one that it had
// before.
pub data EarlierPage { plan_id: Text, notices: Map<Text, Placed> }  // by notice id

// No plan is accepted while a revision on the page is unapproved, so this misses none.
pub fn EarlierPage.new(plan_id: Str, entries: [Entry]) -> EarlierPage {
  claim result.plan_id == plan_id
  claim if entries.all_distinct(entry => entry.id) {
    every entry in entries { result.holds(entry) }
  }

  claim every id, _ in result.notices {
    any entry in entries { entry.id == id }
  }

  var notices = Map<Text, Placed>()
  for entry in entries {
    :approved(place, cuts) = entry.standing else continue
    notices[entry.id] = Placed { revision: entry.revision, place, cuts }
  }

  EarlierPage { plan_id, notices }
}

// It has this notice's version, place and cuts if that's approved, and otherwise nothing of it.
pub spec fn EarlierPage.holds(self, entry: Entry) -> Bool {
  if entry.standing is :approved(place, cuts) {
    @notices.get(entry.id) is some(was)
      and was.revision == entry.revision
      and was.place == place
      and was.cuts == cuts
  } else {
    not @notices.has(entry.id)
  }
}

// What undoing makes of a notice, given how it stands now.
pub fn EarlierPage.standing(self, entry: Entry) -> Standing {
  claim @is_undone(entry, result)

  // Nobody loses words that they've since changed or that an editor has marked, or for nothing.
  claim if result.cuts() > 0 {
    @notices.get(entry.id)?.revision == entry.revision
      and not entry.is_kept_whole
      and trims.may_be_cut(entry.wording, result.cuts())
  }

  // No words are approved that an editor hadn't approved already.
  claim if result is :approved(_, _) {
    @notices.get(entry.id)?.revision == entry.revision or entry.standing is :approved(_, _)
  }

  if entry.standing is :left_out(_) { return copy entry.standing }
  was = @notices.get(entry.id) else return :waiting

  // The approval and the cuts that it had were for other words.
  if entry.revision != was.revision {
    return if entry.standing.needs_review() { :revised(was.place) } else { :approved(was.place, 0) }
  }

  // A release that sets type differently could leave those cuts saving no line.
  may_be_cut = not entry.is_kept_whole and trims.is_worthwhile(entry.wording, was.cuts)
  :approved(was.place, if may_be_cut { was.cuts } else { 0 })
}

pub spec fn EarlierPage.is_undone(self, entry: Entry, undone: Standing) -> Bool {
  if entry.standing is :left_out(_) {
    undone == entry.standing
  } else if @notices.get(entry.id) is some(was) {
    is_revised = was.revision != entry.revision
    keeps_cuts =
      not is_revised and not entry.is_kept_whole and trims.may_be_cut(entry.wording, was.cuts)
    undone.place() == was.place
      and (undone is :approved(_, _)) == (not is_revised or entry.standing is :approved(_, _))
      and undone.cuts() == if keeps_cuts { was.cuts } else { 0 }
  } else {
    undone is :waiting
  }
}

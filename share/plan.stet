// The plan for a whole page: where each notice would go and what it would lose, or why there's
// none.
import ./columns { Entry, Version }
import ./layouts
import ./layouts { Item, Spot }
import ./ordering { Ordering }
import ./page_size { Depth, PageSize }
import ./shortfall
import ./standing { Place, Standing }
import ./trims
import ./trims { Trim }

// This is all that accepting a plan depends on. It leaves out a notice's present place and cuts,
// which the plan replaces, and its version stands for its words and passages.
pub data Planned { version: Version, is_kept_whole: Bool, spot: Spot }

// The notices are in the order that the page reads.
pub data Plan { size: PageSize, notices: List<Planned> }

pub spec fn Plan.spots(self) -> [Spot] { @notices.map(planned => planned.spot) }

pub fn Plan.words_lost(self) -> Int {
  claim result == layouts.words_lost(@spots())

  @notices.sum(planned => planned.spot.trim.words_lost)
}

pub fn Plan.spare(self, column: Int) -> Int {
  claim result == @size.depth - layouts.height(@spots(), column)

  spots = @notices.map(planned => planned.spot).filter(spot => spot.column == column)
  @size.depth - spots.sum(spot => spot.divider.lines + spot.trim.lines)
}

// What accepting makes of the notice at this position.
pub fn Plan.standing(self, at: Size) -> Standing {
  require at < @notices.size

  spot = @notices[at].spot
  :approved(Place { column: spot.column, order: [at] }, spot.trim.cuts)
}

// Whether accepting would change no notice's column, order, cuts or approval. Moves by hand may
// have numbered the same order differently.
pub fn Plan.is_in_place(self, entries: [Entry]) -> Bool {
  // It is straight after it has been accepted.
  claim result
    or any at, planned in @notices { standing_of(planned.version.id, entries) != @standing(at) }

  standings = @notices.map(planned => standing_of(planned.version.id, entries))
  for at, planned in @notices {
    :approved(place, cuts) = standings[at] else return false
    if place.column != planned.spot.column or cuts != planned.spot.trim.cuts { return false }
    above = standings.get(at - 1)?.place() else continue
    if above.column == place.column and above.order >= place.order { return false }
  }

  true
}

fn standing_of(id: Str, entries: [Entry]) -> Standing {
  copy (entries.first_where(entry => entry.id == id)?.standing else :waiting)
}

// The lists have notices' ids.
pub type Outcome =
  | fits(plan: Plan)
  | unapproved(revised: List<Text>)
  | too_long(least_depth: Depth?, enough_to_leave_out: List<Text>)

// A notice that's on the page or waiting. Setting it at each length is most of a plan's work, so
// that's done once for both orders.
pub data Candidate { entry: Entry, item: Item }

pub fn candidates(entries: [Entry]) -> List<Candidate> {
  claim result.map(it => it.entry) == entries.filter(entry => entry.standing is not :left_out(_))
  claim every it in result { entries.has(it.entry) and is_item_of(it.item, it.entry) }
  claim if entries.all_distinct(entry => entry.id) { result.all_distinct(it => it.entry.id) }

  entries
    .filter(entry => entry.standing is not :left_out(_))
    .map(entry => Candidate { entry, item: item_of(entry) })
}

// Its choices start from its full text, whatever cuts it has now.
fn item_of(entry: Entry) -> Item {
  claim is_item_of(result, entry)

  wording = entry.wording
  choices: List<Trim> = if entry.is_kept_whole {
    [Trim(wording, 0)]
  } else {
    trims.worthwhile(wording)
  }

  Item { section: wording.section, choices }
}

// It has each number of cuts that's permitted, and no other, with the lines and words that go with
// it.
pub spec fn is_item_of(item: Item, entry: Entry) -> Bool {
  item.section == entry.wording.section
    and (every trim in item.choices {
      trim.cuts <= entry.wording.offers.size
        and trims.may_be_cut(entry.wording, trim.cuts)
        and (trim.cuts == 0 or not entry.is_kept_whole)
        and if Trim(entry.wording, trim.cuts) returns as_set { trim == as_set }
    })
    and every cuts in 0..=entry.wording.offers.size {
      if trims.is_worthwhile(entry.wording, cuts) returns saves_a_line {
        if saves_a_line and (cuts == 0 or not entry.is_kept_whole) {
          any trim in item.choices { trim.cuts == cuts }
        }
      }
    }
}

pub fn in_order(notices: [Candidate], ordering: Ordering) -> List<Candidate> {
  claim is_permutation(result, notices)
  claim result.all_distinct(it => it.entry.id) == notices.all_distinct(it => it.entry.id)

  notices.sorted_by(it => ordering.key(it.entry))
}

// Plans a page that reads in the order of `notices`.
pub fn outcome(notices: [Candidate], size: PageSize) -> Outcome {
  claim is_outcome_for(result, notices, size)

  revised = notices.filter(it => it.entry.standing is :revised(_)).map(it => copy it.entry.id)
  if not revised.is_empty() { return :unapproved(revised) }

  items = notices.map(it => copy it.item)
  spots = layouts.kindest(items, size) else {
    ids = shortfall.enough_to_leave_out(items, size).map(at => copy notices[at].entry.id)
    return :too_long(shortfall.least_depth(items, size), ids)
  }

  planned = List.filled_by(spots.size, at => Planned {
    version: notices[at].entry.version(),
    is_kept_whole: notices[at].entry.is_kept_whole,
    spot: spots[at],
  })

  prove planned.map(it => it.spot) == spots
  :fits(Plan { size, notices: planned })
}

// Unless a revision is unapproved, there's a plan whenever the notices can fit. It has each of them
// in turn, and none loses fewer words.
pub spec fn is_outcome_for(found: Outcome, notices: [Candidate], size: PageSize) -> Bool {
  items = notices.map(it => it.item)
  has_revision = any it in notices { it.entry.standing is :revised(_) }
  match found {
    :unapproved(_) => has_revision
    :too_long(_, _) => not has_revision and layouts.is_kindest(none, items, size)
    :fits(plan) => not has_revision
      and plan.size == size
      and layouts.is_kindest(plan.spots(), items, size)
      and plan.notices.size == notices.size
      and every at, planned in plan.notices {
        planned.version == notices[at].entry.version()
          and planned.is_kept_whole == notices[at].entry.is_kept_whole
      }
  }
}

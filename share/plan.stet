// The plan for a whole page: where each notice would go and what it would lose, or why there's
// none.
import ./columns { Entry, Version }
import ./layouts
import ./layouts { Item, Spot }
import ./ordering { Ordering }
import ./page_size { Depth, PageSize }
import ./shortfall
import ./standing { Place, Standing }
import ./trims
import ./trims { Trim }

// This is all that accepting a plan depends on. It leaves out a notice's present place and cuts,
// which the plan replaces, and its version stands for its words and passages.
pub data Planned { version: Version, is_kept_whole: Bool, spot: Spot }

// The notices are in the order that the page reads.
pub data Plan { size: PageSize, notices: List<Planned> }

pub fn Plan.spots(self) -> List<Spot> { @notices.map(planned => planned.spot) }
pub fn Plan.words_lost(self) -> Int { layouts.words_lost(@spots()) }
pub fn Plan.spare(self, column: Int) -> Int { @size.depth - layouts.height(@spots(), column) }

// What accepting makes of the notice at this position.
pub fn Plan.standing(self, at: Size) -> Standing {
  require at < @notices.size

  spot = @notices[at].spot
  :approved(Place { column: spot.column, order: [at] }, spot.trim.cuts)
}

// The lists have notices' ids.
pub type Outcome =
  | fits(plan: Plan)
  | unapproved(revised: List<Text>)
  | too_long(least_depth: Depth?, enough_to_leave_out: List<Text>)

// A notice that's on the page or waiting. Setting it at each length is most of a plan's work, so
// that's done once for both orders.
pub data Candidate { entry: Entry, item: Item }

pub fn candidates(entries: [Entry]) -> List<Candidate> {
  entries.filter(entry => entry.standing is not :left_out(_)).map(entry => Candidate {
    entry,
    item: Item { section: entry.wording.section, choices: choices(entry) },
  })
}

// These start from its full text, whatever cuts it has now.
fn choices(entry: Entry) -> List<Trim> {
  if entry.is_kept_whole { [Trim(entry.wording, 0)] } else { trims.worthwhile(entry.wording) }
}

pub fn outcome(notices: [Candidate], ordering: Ordering, size: PageSize) -> Outcome {
  revised = notices.filter(it => it.entry.standing is :revised(_)).map(it => copy it.entry.id)
  if not revised.is_empty() { return :unapproved(revised) }

  in_order = notices.sorted_by(it => ordering.key(it.entry))
  items = in_order.map(it => copy it.item)
  spots = layouts.kindest(items, size) else {
    ids = shortfall.enough_to_leave_out(items, size).map(at => copy in_order[at].entry.id)
    return :too_long(shortfall.least_depth(items, size), ids)
  }

  planned = List.filled_by(spots.size, at => Planned {
    version: in_order[at].entry.version(),
    is_kept_whole: in_order[at].entry.is_kept_whole,
    spot: spots[at],
  })

  :fits(Plan { size, notices: planned })
}

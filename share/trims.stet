// The lengths that a notice can be cut to. A column's proposal and a page's plan both choose
// among these.
import ./typeset
import ./wording { Wording, without }
import ./words

// A notice as it would be after this many cuts.
pub data Trim { cuts: Size, lines: Size, words_lost: Size }

pub fn Trim.new(wording: Wording, cuts: Size) -> Trim {
  require cuts <= wording.offers.size
  claim result.cuts == cuts and result.lines == line_count(wording, cuts)

  tokens = words.split(wording.text)
  words_lost =
    words.count_as_read(tokens) - words.count_as_read(without(tokens, wording.offers[..cuts]))
  Trim { cuts, lines: line_count(wording, cuts), words_lost }
}

fn line_count(wording: Wording, cuts: Size) -> Size {
  require cuts <= wording.offers.size

  typeset.set(wording, cuts).lines()
}

// Cutting words often just leaves a shorter last line. So a number of cuts is only worth making if
// it gives fewer lines than any smaller number does. No cuts at all always counts.
pub fn is_worthwhile(wording: Wording, cuts: Size) -> Bool {
  claim result
    == (cuts <= wording.offers.size
      and every fewer in 0..cuts { line_count(wording, cuts) < line_count(wording, fewer) })

  if cuts > wording.offers.size { return false }
  lines = line_count(wording, cuts)
  for fewer in 0..cuts {
    if line_count(wording, fewer) <= lines { return false }
  }

  true
}

// This is `is_worthwhile`, for a proof that doesn't know that setting the notice will return.
pub spec fn may_be_cut(wording: Wording, cuts: Size) -> Bool {
  if is_worthwhile(wording, cuts) returns saves_a_line { saves_a_line }
}

// Gives the whole notice first, and then each shorter one.
pub fn worthwhile(wording: Wording) -> List<Trim> {
  claim every trim in result { is_worthwhile(wording, trim.cuts) }
  claim every trim in result { trim.lines == line_count(wording, trim.cuts) }
  claim every trim in result { trim == Trim(wording, trim.cuts) }
  claim every cuts in 0..=wording.offers.size {
    if is_worthwhile(wording, cuts) {
      any trim in result { trim.cuts == cuts }
    }
  }

  var trims = List<Trim>()
  for cuts in 0..=wording.offers.size {
    invariant every fewer in 0..cuts {
      any trim in trims { trim.lines <= line_count(wording, fewer) }
    }

    trim = Trim(wording, cuts)
    if trims.all(longer => trim.lines < longer.lines) { trims.push(trim) }
  }

  trims
}

// Draws a notice in the lines that share/typeset.stet has broken it into.
import unicode
import ../../share/columns { Divider }
import ../../share/punctuation
import ../../share/typeset
import ../../share/words
import ../../share/typeset { Setting }
import ../../share/wording { Passage, Wording }

// What's drawn over a word. An offered one is underlined, and one that's proposed as a cut is
// struck.
type Mark = plain | offered | struck
data Run { text: Text, mark: Mark }

pub view SetLines(setting: Setting) { <MarkedLines setting={setting} marks={[]}/> }

// `proposed` is how many cuts the notice would have if a proposal were accepted.
pub view SetNotice(wording: Wording, cuts: Size, shows_offers: Bool = false, proposed: Size = 0) {
  live setting = typeset.set(wording, cuts)
  live marks = if shows_offers { marks_by_byte(wording, cuts, proposed) } else { [] }

  <MarkedLines setting={@setting} marks={@marks}/>
}

view MarkedLines(setting: Setting, marks: List<Mark>) {
  <div class="set">
    for i, line in setting.heading key i { <div class="line heading">{line}</div> }
    for i, line in runs_by_line(setting.body, marks) key i {
      <div class="line">
        for j, run in line key j {
          match run.mark {
            :plain => "{run.text}"
            :offered => <u>{run.text}</u>
            :struck => <del>{run.text}</del>
          }
        }
      </div>
    }
  </div>
}

// Gives a mark for each byte of the text that's left. A space has one only inside a passage.
fn marks_by_byte(wording: Wording, cuts: Size, proposed: Size) -> List<Mark> {
  tokens = wording.tokens_after(cuts)

  // A passage's cut may take punctuation from outside it, or leave some that's inside.
  later = if proposed > cuts { wording.tokens_after(proposed) } else { copy tokens }
  staying = Set.of(later.filter(token => not punctuation.is_word(token)).map(token => token.at))
  var marks = List<Mark>()
  for i, token in tokens {
    offer = wording.offers.find_where(it => it.covers(token.at))
    is_struck = if punctuation.is_word(token) {
      offer is some(index) and index < proposed
    } else {
      not staying.has(token.at)
    }

    is_offered = offer is some(index) and index >= max(cuts, proposed)
    mark: Mark = if is_struck { :struck } else if is_offered { :offered } else { :plain }
    if i > 0 {
      is_inside = offer is some(index) and wording.offers[index].covers(tokens[i - 1].at)
      marks.grow_by(words.gap(tokens[i - 1], token).size, if is_inside { mark } else { :plain })
    }

    marks.grow_by(token.text.size, mark)
  }

  marks
}

fn runs_by_line(lines: [Text], marks: [Mark]) -> List<List<Run>> {
  var result = List<List<Run>>(), line_start = 0
  for line in lines {
    var runs = List<Run>()
    for (at, character) in unicode.char_indices(line) {
      mark = marks.get(line_start + at) else :plain
      if runs.last()?.mark != mark { runs.push(Run { text: "", mark }) }
      runs[runs.size - 1].text.push_char(character)
    }

    result.push(runs)
    line_start += line.size
  }

  result
}

// Its style has to be as high as `divider.lines` says.
pub view DividerLine(divider: Divider, title: Str) {
  match divider {
    :section_head => <div class="section-head">{title}</div>
    :rule => <div class="short-rule"></div>
  }
}

// One notice by itself, as it would look at the top of a column. If its edition has closed, pass
// the lines that were `printed`, since today's rules might set it otherwise.
pub view Galley(
  wording: Wording,
  cuts: Size,
  printed: Setting? = none,
  shows_offers: Bool = false,
  title: Str? = none,
) {
  <div class="galley">
    <DividerLine divider={:section_head} title={title else wording.section.title}/>
    // Offers can only be underlined in the lines that today's rules give.
    if printed is some(setting) and setting != typeset.set(wording, cuts) {
      <SetLines setting={setting}/>
    } else {
      <SetNotice wording={wording} cuts={cuts} shows_offers={shows_offers}/>
    }
  </div>
}

pub view Length(wording: Wording, cuts: Size, printed: Setting?) {
  <p class="length">
    {(printed else typeset.set(wording, cuts)).lines().with_noun("line", "lines")}
  </p>
}

// The offered passages in their sender's order, and which of them have gone.
pub view Passages(offers: [Passage], cuts: Size) {
  if offers.is_empty() {
    <p class="muted">"No passage was offered, so nothing can be cut."</p>
  } else {
    <ol class="passages">
      for i, offer in offers key offer.first {
        <li class.cut={i < cuts}>
          <q>{offer.quote}</q>
          <span class="label">
            if i < cuts { "Cut" } else { "Kept" }
          </span>
        </li>
      }
    </ol>
  }
}

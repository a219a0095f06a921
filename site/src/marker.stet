// Where a sender marks the passages that could go, and puts them in order.
import icons { Icon }
import extra/sortable { Sortable }
import ../../share/typeset
import ../../share/wording { Passage, Wording, problem_with }
import ../../share/words
import ../../share/words { Token }
import ./marking

// A passage is marked by a click on each end, or by a drag from one to the other.
pub view Marker(text: Str, offers: List<Passage>, on.change: List<Passage>) {
  live tokens = words.split(text)
  var start: Size? = none
  var pressed: Size? = none
  var current: Size = 0  // The token that has the pointer or the focus.
  var problem = ""

  task forget_start {
    restart on text

    @start = none
    @current = 0
  }

  fn mark(one: Size, other: Size) {
    marked = offers + [marking.passage_between(@tokens, offers, one, other)]
    @start = none
    if problem_with(@tokens, marked) is some(reason) {
      @problem = reason
    } else {
      on.change(marked)
    }
  }

  fn choose(at: Size) {
    @problem = ""
    if @start is some(start) {
      mark(start, at)
    } else if offers.any(offer => offer.covers(at)) {
      on.change(offers.filter(offer => not offer.covers(at)))
    } else {
      @start = at
    }
  }

  <div
    class="marker"
    role="group"
    aria-label="Words to mark"
    on.keydown.left.prevent={Window.focus("token-{@current - 1}")}
    on.keydown.right.prevent={Window.focus("token-{@current + 1}")}
    on.keydown.escape={@start = none}
    on.pointerleave={@pressed = none}
  >
    for token in @tokens key token.at {
      at = token.at
      offer = offers.find_where(it => it.covers(at))
      is_first = offers.any(it => it.first == at)
      is_chosen =
        (@start else @pressed) is some(from) and min(from, @current) <= at <= max(from, @current)
      if at > 0 {
        <span class.offered={offer is not none and not is_first}>
          {words.gap(@tokens[at - 1], token)}
        </span>
      }
      <span
        id="token-{at}"
        role="button"
        tabindex={if at == @current { 0 } else { -1 }}
        aria-pressed={offer is not none}
        data-number={if is_first { offer.map(index => index + 1) }}
        class.offered={offer is not none}
        class.stop={token.is_stop}
        class.chosen={is_chosen}
        on.focus={@current = at}
        on.pointerenter={@current = at}
        on.pointerdown={if not event.touch { @pressed = at }}
        on.pointerup={
          if @pressed.take() is some(from) and from != at {
            @problem = ""
            mark(from, at)
          }
        }
        on.click={choose(at)}
        on.keydown.enter.prevent={choose(at)}
        on.keydown.space.prevent={choose(at)}
      >
        {token.text}
      </span>
    }
  </div>
  <p class="prompt" role="status" class.cut={not @problem.is_empty()}>
    if not @problem.is_empty() {
      {@problem}
    } else if @start is not none {
      "Now choose its last word, or the same word again."
    } else {
      "Choose the first word of a passage, and then its last. To keep one after all, choose it again."
    }
  </p>
}

// The marked passages, in the order that they would go. `wording` is the notice as it would be
// sent.
pub view OfferList(offers: List<Passage>, wording: Wording, on.change: List<Passage>) {
  live lines = List.filled_by(wording.offers.size + 1, cuts => typeset.set(wording, cuts).lines())

  fn move_offer(move: sortable.Move<Size>) {
    var moved = copy offers
    move.apply(edit moved, offer => offer.first)
    on.change(moved)
  }

  <Sortable
    class="offers"
    items={offers}
    id={offer => offer.first}
    name={offer => copy offer.quote}
    label="Passages, in the order that they would go"
    on.move={move_offer(value)}
  >
    view row(offer) {
      index = offers.find(offer) else return
      <div class="offer">
        <b class="cut">{index + 1}</b>
        <q>{offer.quote}</q>
        <small class="muted">{saving(@lines[index] - @lines[index + 1])}</small>
        <button
          type="button"
          class="ghost icon small"
          aria-label="Keep “{offer.quote}”"
          on.click={on.change(offers.filter(it => it != offer))}
        >
          <Icon name={icons.x}/>
        </button>
      </div>
    }
  </Sortable>
}

fn saving(lines: Int) -> Text {
  if lines > 0 { "saves {lines.with_noun("line", "lines")}" } else { "saves no line yet" }
}

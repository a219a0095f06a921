// The fields of a notice, with a preview beside them. Sending and revising both use these.
import editing { Draft }
import ../../share/wording { Body, Heading, Passage, Section, Wording, problem_with }
import ../../share/words
import ../../src/notices { OwnNotice, Submission }
import ./layout { Field }
import ./marker { Marker, OfferList }
import ./marking
import ./set_notice { Galley, Length }

// `saved` is the notice that's being revised. `children` is the end of the last step, with the
// form's buttons.
pub view NoticeFields(edit draft: Draft<Submission>, saved: read OwnNotice?, children: view()) {
  live written = so_far(@draft.wording)
  live wording = marking.to_send(@written, saved?.submission.wording)

  <div class="with-galley">
    <section class="step">
      <h2><span>"1"</span>"Write it"</h2>
      <WordingFields draft={edit @draft.wording}/>
    </section>
    <section class="step">
      <h2><span>"2"</span>"Mark what could go"</h2>
      <p class="muted">
        "If the page is full, the editor may cut the passages that you mark, starting with the first. Nothing else can be cut, and you needn't mark any."
      </p>
      if @draft.wording.text.value() is some(text) {
        <Marker text={text} offers={@written.offers} on.change={@draft.wording.offers.set(value)}/>
      }
      if not @wording.offers.is_empty() {
        <h3 class="label">"The order they would go in"</h3>
        <OfferList
          offers={@written.offers}
          wording={@wording}
          on.change={@draft.wording.offers.set(value)}
        />
      }
    </section>
    <Preview
      wording={@wording}
      saved={saved}
      title={@draft.wording.section.value()?.title else "Family Notices"}
    />
    <section class="step">
      <h2><span>"3"</span>"Send it"</h2>
      <p class="muted">
        "Only the paper's editors see your name, email and phone number. They aren't printed."
      </p>
      <div class="pair">
        <Field label="Your name" value={edit @draft.contact_name} autocomplete="name" required/>
        <Field label="Phone (optional)" type="tel" value={edit @draft.phone} autocomplete="tel"/>
      </div>
      children()
    </section>
  </div>
}

// A form calls this just before it sends, so that what's sent is what the preview showed.
pub fn settle_offers(edit draft: Draft<Submission>, saved: read Wording?) {
  written = draft.wording.value() else return
  draft.wording.offers.set(marking.to_send(written, saved).offers)
}

view WordingFields(edit draft: Draft<Wording>) {
  // The text and its marks when the typing began. Marks are carried from these, so one that a
  // half-typed word has disturbed comes back.
  var began_with = (Text(""), List<Passage>())
  var typed = (Text(""), List<Passage>())  // What the last keystroke left.
  var lost_marks = 0
  live current = (Text(@draft.text.text()), offers_in(@draft))

  // They can change while the cursor is in the text, as by a revision on another device.
  task follow_other_changes {
    restart on @current

    if @current != @typed { (@began_with, @typed) = (@current, @current) }
  }

  fn carry_marks(text: Str) {
    (earlier_text, offers) = @began_with
    carried = marking.carry(offers, words.split(earlier_text), words.split(text))
    @lost_marks = offers.size - carried.size
    @typed = (Text(text), copy carried)
    @draft.offers.set(carried)
  }

  <div class="pair">
    <div>
      <label>
        "Occasion"
        <select value={edit @draft.section} required>
          <option value="">"Choose…"</option>
          for section in Section.all { <option value={section.name}>{section.choice}</option> }
        </select>
      </label>
    </div>
    <Field label="Heading" value={edit @draft.heading} placeholder="SURNAME, First name" required/>
  </div>
  <div>
    <label>
      "The notice"
      <textarea
        value={edit @draft.text}
        rows="6"
        required
        on.focus={@began_with = @current}
        on.input={carry_marks(value)}
      ></textarea>
    </label>
    if @lost_marks > 0 {
      <small class="cut" role="status">
        "You've changed words that were marked, so those are no longer offered."
      </small>
    }
  </div>
}

fn offers_in(draft: Draft<Wording>) -> List<Passage> { draft.offers.value() else [] }

// Returns what has been written so far, with stand-ins for what's missing or too long.
fn so_far(draft: Draft<Wording>) -> Wording {
  stand_in: Body = if draft.text.text().is_blank() {
    "Your words will be set here as you type, line for line as the paper would print them."
  } else {
    "That's more than the 1,500 characters that a notice can have."
  }

  text = draft.text.value() else stand_in
  offers = offers_in(draft)
  Wording {
    section: draft.section.value() else :births,
    heading: draft.heading.value() else "Your heading",
    text,
    offers: if problem_with(words.split(text), offers) is none { offers } else { [] },
  }
}

// The sender can read their notice as it would be after each cut.
view Preview(wording: Wording, saved: read OwnNotice?, title: Str) {
  var chosen: Size = 0
  live cuts = min(@chosen, wording.offers.size)
  live printed = if saved is some(notice)
      and notice.submission.wording == wording
      and notice.cuts == @cuts {
    copy notice.printed
  } else {
    none
  }

  <aside class="large-type" aria-label="Preview">
    <Galley wording={wording} cuts={@cuts} printed={@printed} title={title} shows_offers/>
    <Length wording={wording} cuts={@cuts} printed={@printed}/>
    if not wording.offers.is_empty() {
      <p class="label">"Read it after each cut"</p>
      <div class="cuts" role="group" aria-label="Cuts to preview">
        for count in 0..=wording.offers.size key count {
          <button
            type="button"
            class="small"
            aria-label={if count > 0 { "After {count.with_noun("cut", "cuts")}" }}
            aria-pressed={count == @cuts}
            on.click={@chosen = count}
          >
            if count == 0 { "In full" } else { "{count}" }
          </button>
        }
      </div>
    }
  </aside>
}

// The fields of a notice, with a preview beside them. Sending and revising both use these.
import editing { Draft }
import ../../share/typeset
import ../../share/wording { Body, Heading, Section, Wording }
import ../../src/notices { Submission }
import ./layout { Field }
import ./set_notice { Galley }

// `children` is the end of the last step, with the form's buttons.
pub view NoticeFields(edit draft: Draft<Submission>, children: view()) {
  <div class="with-galley">
    <section class="step">
      <h2><span>"1"</span>"Write it"</h2>
      <WordingFields draft={edit @draft.wording}/>
    </section>
    <Preview wording={so_far(@draft.wording)}/>
    <section class="step">
      <h2><span>"2"</span>"Send it"</h2>
      <p class="muted">
        "Only the paper's editors see your name, email and phone number. They aren't printed."
      </p>
      <div class="pair">
        <Field label="Your name" value={edit @draft.contact_name} autocomplete="name" required/>
        <Field label="Phone (optional)" type="tel" value={edit @draft.phone} autocomplete="tel"/>
      </div>
      children()
    </section>
  </div>
}

view WordingFields(edit draft: Draft<Wording>) {
  <div class="pair">
    <label>
      "Occasion"
      <select value={edit @draft.section} required>
        <option value="">"Choose…"</option>
        for section in Section.all { <option value={section.name}>{section.choice}</option> }
      </select>
    </label>
    <Field label="Heading" value={edit @draft.heading} placeholder="SURNAME, First name" required/>
  </div>
  <div>
    <label>"The notice" <textarea value={edit @draft.text} rows="6" required></textarea></label>
  </div>
}

// Returns what has been written so far, with stand-ins for what's missing or too long.
fn so_far(draft: Draft<Wording>) -> Wording {
  stand_in: Body = if draft.text.text().is_blank() {
    "Your words will be set here as you type, line for line as the paper would print them."
  } else {
    "That's more than the 1,500 characters that a notice can have."
  }

  Wording {
    section: draft.section.value() else :deaths,
    heading: draft.heading.value() else "Your heading",
    text: draft.text.value() else stand_in,
  }
}

view Preview(wording: Wording) {
  <aside class="large-type" aria-label="Preview">
    <Galley wording={wording} cuts={0}/>
    <p class="length">{typeset.set(wording, 0).lines().with_noun("line", "lines")}</p>
  </aside>
}

// What a visitor sees: the idea, shown on one notice, and the form to sign in.
import ../../share/typeset
import ../../share/wording
import ../../share/wording { Wording }
import ./set_notice { Galley }
import ./sign_in { SignInForm }

fn example() -> Wording {
  wording.offering_quotes(
    :deaths,
    "HALLAM, Margaret (Peggy)",
    "Peacefully, after a short illness, on February 23, aged 91. Mother of David and Ruth, and grandmother of Alice, Ben, Clara and Sam. Funeral at St Brannock's on Thursday at noon, and afterwards at the Plough.",
    [", and afterwards at the Plough", ", after a short illness,"],
  )
}

pub view Welcome() {
  live notice = example()

  <main class="welcome">
    <header>
      <h1>"Family Notices"</h1>
      <p class="label">"Births · Marriages · Deaths · In Memoriam"</p>
    </header>
    <section class="idea">
      <h2>"Your own words, cut only where you say."</h2>
      <p>
        "Write your notice and see it set as the paper will print it. Mark any passages that you could spare, in the order that they should go. If the page is full, those are the only words that the editor can take."
      </p>
      <div class="figures">
        <Figure caption="As you mark it" notice={@notice} cuts={0}/>
        <Figure caption="If room is short" notice={@notice} cuts={2}/>
      </div>
    </section>
    <section class="door"><SignInForm/></section>
  </main>
}

view Figure(caption: Str, notice: Wording, cuts: Size) {
  <figure>
    <Galley wording={notice} cuts={cuts} shows_offers/>
    <figcaption class="length">"{caption}: {typeset.set(notice, cuts).lines()} lines"</figcaption>
  </figure>
}

// The page as it will be printed. An edition is closed from here, with its proof in view.
import browser
import calls
import icons { Icon }
import widgets/dialog
import ../../src/closing { Proof }
import ./edition_name { edition_name }
import ./layout { Shell }
import ./set_notice { DividerLine, SetLines }

const unapproved = "Revised: not yet approved"

view ProofScreen(id: Text) at "/editions/{id}/proof" in Shell {
  live proof = await Server.closing.page_proof(id)

  <title>"Proof for {edition_name(@proof.date, @proof.is_sample)}"</title>
  <main class="proof" style.--columns={@proof.size.columns} style.--depth={@proof.size.depth}>
    <Toolbar id={id} proof={@proof}/>
    <article class="sheet light" aria-label="Proof">
      <header>
        <h1>"Family Notices"</h1>
        <p class="label">
          <span>{edition_name(@proof.date, @proof.is_sample)}</span>
          if @proof.is_closed {
            <span>"Final proof"</span>
          } else {
            <span class="cut">"Draft proof"</span>
          }
        </p>
      </header>
      <div class="page-columns">
        for index, notices in @proof.columns key index {
          <div class="page-column">
            for at, notice in notices key at {
              <DividerLine divider={notice.divider} title={notice.section.title}/>
              <div class.unapproved={notice.is_unapproved}>
                if notice.is_unapproved { <span class="flag">{unapproved}</span> }
                <SetLines setting={notice.setting}/>
              </div>
            }
          </div>
        }
      </div>
    </article>
  </main>
}

view Toolbar(id: Text, proof: Proof) {
  live decision = calls.deciding_on(proof)

  action close() {
    skip if running

    detail = "This proof will be final. Nobody will be able to revise, cut or move a notice, and it can't be reopened."
    if await dialog.confirm("Close this edition?", detail: detail, accept: "Close it") {
      await Server.closing.close(id, @decision.seen)
    }
  }

  <div class="toolbar">
    <a class="button ghost" href="/editions/{id}"><Icon name={icons.arrow_left}/>"Desk"</a>
    <p role="status" class.cut={not proof.obstacles.is_empty()}>
      if proof.is_closed {
        "This edition has closed."
      } else if proof.obstacles.is_empty() {
        "Every column fits, and every notice has been reviewed."
      } else {
        {proof.obstacles.join(" ")}
      }
    </p>
    <button class="ghost" on.click={Files.download(File([as_text(proof)], file_name(proof)))}>
      "Download the text"
    </button>
    <button class="ghost" on.click={Window.print()}>"Print"</button>
    if not proof.is_closed {
      <button class="primary" disabled={not proof.obstacles.is_empty()} on.click={close()}>
        "Close the edition"
      </button>
    }
  </div>
}

fn file_name(proof: Proof) -> Text {
  sample = if proof.is_sample { "-sample" } else { "" }
  "notices-{proof.date}{sample}{if proof.is_closed { "" } else { "-draft" }}.txt"
}

// This is for the paper's page software, which wants paragraphs and not lines. The file's name is
// gone once it's pasted there, so a draft has to say what it is.
fn as_text(proof: Proof) -> Text {
  var blocks: List<Text> = if proof.is_closed { [] } else { ["[Draft: not for print]"] }
  for index, notices in proof.columns {
    blocks.push("[Column {index + 1}]")
    for notice in notices {
      if notice.divider is :section_head { blocks.push(notice.section.title.upper_ascii()) }
      flag = if notice.is_unapproved { "[{unapproved}]\n" } else { "" }
      blocks.push("{flag}{notice.setting.heading.join("")}\n{notice.setting.body.join("")}")
    }
  }

  "{blocks.join("\n\n")}\n"
}

// A sample edition isn't printed, so readers have to be kept out of it.
import test_tabs { css }
import server/scenarios
import ../share/wording { Wording, offering }
import ./account { joined, signed_in }
import ./main { play }
import ./notices { sending, submission }
import ./editions

with scenarios, test_tabs

fn funeral() -> Wording {
  offering("DAY, Meg", "Funeral on Friday at noon.", ["at noon"])
}

test "with only a sample open, a reader has nowhere to send, and the sample can be removed" {
  play(() => {
    (editor, ann) = (signed_in("admin"), joined("ann"))
    sample = editor.send(Server.editions.open_sample())
    tab = ann.open_tab("/")
    tab.click("Write a notice")
    expect tab.has_text(css("main"), "No edition is taking notices just now.")

    refusal = ann.post_call(sending(submission(funeral()), sample))
    expect refusal.status() == 404
    expect refusal.body == ann.post_call(sending(submission(funeral()), "nothing")).body
    expect ann.send(Server.notices.mine()).is_empty()
    editor.send(Server.editions.remove(sample))
  })
}

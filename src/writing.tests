// A reader's screens.
import test_tabs { BrowserTab, css }
import server/scenarios { wait }
import ./account { joined, signed_in }
import ./editions { march, open_edition }
import ./main { play }
import ./notices { meg }

with scenarios, test_tabs

fn write_notice(tab: BrowserTab) {
  tab.click("Write a notice")
  tab.type("Occasion", "deaths")
  tab.type("Heading", "DAY, Meg")
  tab.type("The notice", meg().text)
}

const meg_in_full: List<Text> = [
  "DAY, Meg",
  "Peacefully, at home, on Monday.",
  "Gran to Ann, Bo and Cy, and a friend",
  "to all who knew her.",
  "No flowers, please.",
]

test "a reader sees their notice set as they type, and sends it" {
  play(() => {
    _ = open_edition(signed_in("admin"))
    tab = joined("ann").open_tab("/")
    write_notice(tab)
    expect tab.texts(css("aside .line")) == meg_in_full
    expect tab.is_visible("5 lines") and tab.value("Your name") == "ann"

    tab.click("Send to the editor")
    expect tab.is_visible("With the editor")
    expect tab.is_visible("For the edition of Friday, March 5, 2027")
    tab.click("Your notices")
    expect tab.texts(css(".section-head")) == ["Deaths"]
    expect tab.texts(css(".line")) == meg_in_full
  })
}

test "a reader is told if no edition is open" {
  play(() => {
    tab = joined("ann").open_tab("/notices/new")
    expect tab.has_text(css("main"), "No edition is taking notices just now.")
  })
}

test "a notice that's too long is explained, and what was typed stays" {
  play(() => {
    _ = open_edition(signed_in("admin"))
    tab = joined("ann").open_tab("/")
    write_notice(tab)
    tab.type("The notice", "word ".repeat(301))
    tab.click("Send to the editor")
    expect tab.is_visible("Write the notice, in up to 1,500 characters.")
    expect tab.value("Heading") == "DAY, Meg"
  })
}

test "a notice is sent once, whatever the network does" {
  play(() => {
    _ = open_edition(signed_in("admin"))
    ann = joined("ann")
    tab = ann.open_tab("/")
    write_notice(tab)
    tab.set_network(each(:lost_request(1), :lost_reply(1), :repeat(5s)))
    tab.click("Send to the editor")
    wait(45s)
    expect ann.send(Server.notices.mine()).size == 1
    expect tab.is_visible("With the editor")
  })
}

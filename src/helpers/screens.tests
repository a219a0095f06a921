// Opening screens, working them and reading them back.
import test_tabs { BrowserTab, css }
import ../../share/wording { find_passage }
import ../../share/words
import ../notices
import ./office { Office }

pub fn open_desk(office: Office) -> BrowserTab {
  office.editor.open_tab("/editions/{office.friday}")
}

// How each column fits, as the desk says it.
pub fn fits(tab: BrowserTab) -> List<Text> { tab.texts(css(".desk-column:not(.tray) .fit")) }

pub fn surnames(tab: BrowserTab, selector: Str) -> Text {
  tab.texts(css("{selector} .heading")).map(heading => Text(heading.cut(',').0)).join(" ")
}

// Gives each column's surnames, in a plan or on the desk.
pub fn surnames_by_column(tab: BrowserTab) -> List<Text> {
  List.filled_by(fits(tab).size, index => surnames(tab, "#column-{index + 1}"))
}

pub fn open_proof(office: Office) -> BrowserTab {
  office.editor.open_tab("/editions/{office.friday}/proof")
}

pub fn lines_in(tab: BrowserTab, part: Str) -> List<Text> {
  tab.texts(css("{part} .line:not(.heading)"))
}

// Downloads the text of the proof that's in this tab.
pub fn text_of(tab: BrowserTab) -> Text {
  tab.click("Download the text")
  (tab.downloads().last() else panic("nothing was downloaded")).text()
}

// Returns Ann's form, in which she has clicked the two ends of each of these passages in turn.
pub fn marked_form(office: Office, text: Str, quotes: [Str]) -> BrowserTab {
  tab = office.ann.open_tab("/notices/new")
  tab.type("Occasion", "deaths")
  tab.type("Heading", "DAY, Meg")
  tab.type("The notice", text)
  for quote in quotes { click_ends(tab, text, quote) }
  tab
}

pub fn click_ends(tab: BrowserTab, text: Str, quote: Str) {
  passage = find_passage(words.split(text), quote) else never
  tab.click(css("#token-{passage.first}"))
  tab.click(css("#token-{passage.last}"))
}

// Returns the preview's text after each number of cuts, from one upward.
pub fn readings(tab: BrowserTab) -> List<Text> {
  List.filled_by(tab.count(css(".offer")), index => {
    tab.click("After {(index + 1).with_noun("cut", "cuts")}")
    lines_in(tab, "aside").join(" ")
  })
}

// Sends what's in Ann's form, puts it in the first column, and returns its id.
pub fn send_and_place(office: Office, tab: BrowserTab) -> Text {
  tab.click("Send to the editor")
  id = copy office.ann.send(Server.notices.mine())[0].id
  office.place(id, 0)
  id
}

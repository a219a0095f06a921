// Follows the example in README.md, step by step.
import test_tabs { css, open_tab }
import server/scenarios
import server/scenarios { checkpoint }
import ./account { join_by_form, sign_in_by_form }
import ./helpers/requests { letter_to }
import ./helpers/screens { text_of }
import ./main { play }

with scenarios, test_tabs

const typed = """
  Peacefully, at home, on Monday.
  Loving wife of Al.
  Mother of Ann and Bo.
  Gran to Cy and Di, much missed by all who knew her.
  Funeral on Friday at noon.
  No flowers, please.
  All welcome.
  """

test "README.md's example goes from a new server to a closed edition" {
  play(() => {
    editor = open_tab("/")
    sign_in_by_form(editor, "admin", "a-password")
    editor.click("Editions")
    editor.type("Publication day", "2027-03-08")
    editor.type("Columns", "1")
    editor.type("Lines in a column", "10")
    editor.click("Open the edition")

    reader = open_tab("/", browser: "private")
    join_by_form(reader, "ann")
    reader.click("Write a notice")
    reader.type("Occasion", "deaths")
    reader.type("Heading", "DAY, Meg")
    reader.type("The notice", typed)
    for word in ["much", "her"] { reader.click(css(".marker [role=button]", text: word)) }
    expect reader.texts(css(".offer small")) == ["saves 1 line"]
    reader.click("Send to the editor")

    editor.click("Fit the page")
    expect editor.screen().contains("7 words are lost")
    editor.click("Accept this plan")
    editor.click("Read the proof and close")
    since = checkpoint()
    editor.click("Close the edition")
    editor.click("Close it")

    printed = typed.replace(", much missed by all who knew her", "")
    expect text_of(editor) == "[Column 1]\n\nDEATHS\n\nDAY, Meg\n{printed}\n"
    expect letter_to("ann", since).contains(printed)
  })
}

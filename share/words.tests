fn texts(text: Str) -> List<Text> { split(text).map(token => copy token.text) }

expect texts("Ann, Bo (née Day). At 10.30!")
  == ["Ann", ",", "Bo", "(née", "Day)", ".", "At", "10.30", "!"]

expect texts(" \n ").is_empty()
expect count(split("Ann, Bo and Cy.")) == 4
expect join(split("  Ann ,  Bo.\r\n\r\n\tCy…\u{a0}x ")) == "Ann , Bo.\nCy… x"

type Scrap = name | accent | comma | period | space | line

table Scrap.text(self) -> Str {
  :name   => "Bo"
  :accent => "é"
  :comma  => ","
  :period => "."
  :space  => " "
  :line   => "\n"
}

test "splitting and joining changes nothing but extra spaces and blank lines" (
  scraps: List<Scrap>,
) {
  typed = scraps.map(scrap => Text(scrap.text())).join("")
  tidied =
    typed.lines().filter(line => not line.is_blank()).map(line => line.words().list().join(" "))
  expect join(split(typed)) == tidied.join("\n")
}

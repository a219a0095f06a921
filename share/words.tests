import ./punctuation

fn texts(text: Str) -> List<Text> { split(text).map(token => copy token.text) }

expect texts("Ann, Bo (née Day). At 10.30!")
  == ["Ann", ",", "Bo", "(née", "Day)", ".", "At", "10.30", "!"]

expect texts(" \n ").is_empty()
expect count_for_saved_passages(split("Ann, Bo and Cy.")) == 4
expect join(split("  Ann ,  Bo.\r\n\r\n\tCy…\u{a0}x ")) == "Ann , Bo.\nCy… x"

test "the three meanings of a word differ as words.stet says" {
  (text, as_read, is_word_to_tidying) = each(("–", 0, false), ("***", 0, true), ("Bo", 1, true))
  tokens = split(text)
  expect count_as_read(tokens) == as_read and punctuation.is_word(tokens[0]) == is_word_to_tidying
  expect count_for_saved_passages(tokens) == 1
}

type Scrap = name | accent | comma | period | space | line

table Scrap.text(self) -> Str {
  :name   => "Bo"
  :accent => "é"
  :comma  => ","
  :period => "."
  :space  => " "
  :line   => "\n"
}

test "splitting and joining changes nothing but extra spaces and blank lines" (
  scraps: List<Scrap>,
) {
  typed = scraps.map(scrap => Text(scrap.text())).join("")
  tidied =
    typed.lines().filter(line => not line.is_blank()).map(line => line.words().list().join(" "))
  expect join(split(typed)) == tidied.join("\n")
}

fn visible(text: Str) -> List<Char> {
  text.chars.list().filter(c => not c.is_space() and c != '\u{feff}')
}

// The claims on `split` take the library's word for what a line's words are.
test "only white space is lost, and words are parted just where it was" (one: Char, other: Char) {
  typed = "A{one}B{other}C"
  tokens = split(typed)
  expect visible(join(tokens)) == visible(typed)
  expect join(tokens).starts_with("A{one}B") or visible("{one}").is_empty()
  expect join(tokens).starts_with("AB") == (one == 'B')
}

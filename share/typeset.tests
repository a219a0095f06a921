import ./helpers/examples { cyrillic, greek, in_both_cases, offering, romanian, vietnamese }

// A digit is half an em wide and a space is a quarter, so 32 digits fill a column.
fn digits(count: Int) -> Text { "0".repeat(count) }

test "a line takes a word that just fits, and no more" {
  exact = "{digits(10)} {digits(10)} {digits(11)}"
  expect break_lines("{exact} 1", :regular) == ["{exact} ", "1"]
  expect break_lines("{exact}.", :regular) == ["{digits(10)} {digits(10)} ", "{digits(11)}."]
}

test "a line can end after a hyphen, and has to end with its paragraph" {
  expect break_lines("{digits(20)} great-grandmother", :regular)
    == ["{digits(20)} great-", "grandmother"]
  expect break_lines("One.\nTwo.", :regular) == ["One.\n", "Two."]
}

test "a word that's wider than the column is split, with nothing added" {
  expect break_lines("At {digits(70)}", :regular) == ["At ", digits(32), digits(32), digits(6)]
  expect break_lines("🌹".repeat(13), :regular) == ["🌹".repeat(12), "🌹"]
}

test "a heading is bold, which is wider" {
  name = "b".repeat(32)
  expect set(offering(name, name, []), 0)
    == Setting { heading: ["b".repeat(28), "bbbb"], body: [name] }
}

test "a cut is set without its passage" {
  wording = offering("DAY, Meg", "Gran to Ann, Bo and Cy, and a friend to all who knew her.", [
    ", and a friend to all who knew her",
  ])
  expect set(wording, 0).body == ["Gran to Ann, Bo and Cy, and a friend ", "to all who knew her."]
  expect set(wording, 1) == Setting { heading: ["DAY, Meg"], body: ["Gran to Ann, Bo and Cy."] }
}

test "a name in Romanian, Vietnamese, Greek or Cyrillic, or with separate accents, takes one line" {
  text = each(
    "Κωνσταντινίδης",
    "Александровны",
    "Nguyễn Thị Hương, mẹ yêu quý.",
    "Renée Béranger, née Lévy, aimée.".replace("é", "e\u{301}"),
  )
  heading = "ΚΩΝΣΤΑΝΤΙΝΙΔΗΣ, Νίκος"
  expect set(offering(heading, text, []), 0) == Setting { heading: [heading], body: [text] }
}

fn width(text: Str, face: Face) -> Int { text.chars.list().sum(it => times.width_of(it, face)) }

test "no letter of these alphabets gets an emoji's room, and an accent above or below adds none" (
  face: Face,
) {
  for letter in in_both_cases("{romanian}{greek}{cyrillic}{vietnamese}") {
    expect 0 < width("{letter}", face) < width("🌹", face)
  }

  // Only a horn stands out at the side.
  for letter in in_both_cases("{romanian}{vietnamese}") {
    bare = unicode.nfd("{letter}").chars.list().filter(c => c == '\u{31b}' or unicode.is_letter(c))
    expect width("{letter}", face) == width(unicode.nfc(bare.map(c => "{c}").join("")), face)
  }
}

type Accent = Int where 0x300 <= it <= 0x34e
type Accents = List<Accent> where it.size <= 2
type Character = narrow | wide | wider | space

test "separate accents never move a line's end, and never begin a line" (
  typed: [(Character, Accents); 70],
  face: Face,
) {
  var bare = "", accented = ""
  for (character, accents) in typed {
    text = match character {
      :narrow => "i"
      :wide => "W"
      :wider => "WWWWWW"
      :space => "W W"
    }

    bare.add(text)
    accented.add(text)
    for code in accents { accented.push_char(Char.of(u32(code)) else never) }
  }

  lines = break_lines(accented, face)
  expect lines.all(line => line[0] is 'i' | 'W')
  expect lines.map(line => unicode.split_where(line, c => Int(c) >= 0x300).join(""))
    == break_lines(bare, face)
}

type Letter = narrow | wide | accented | unlisted

table Letter.text(self) -> Str {
  :narrow   => "i"
  :wide     => "W"
  :accented => "ł"
  :unlisted => "語"
}

test "no line sticks out, and none has room for the next word" (
  spelled: List<List<Letter>>,
  face: Face,
) {
  typed = spelled.map(word => word.map(letter => Text(letter.text())).join("")).join(" ")
  lines = break_lines(words.join(words.split(typed)), face)
  for i, line in lines {
    expect 0 < width(line.trim(), face) <= column_width
    rest = lines[i + 1..].join("")
    if not rest.is_empty() { expect width(line + rest.cut(' ').0, face) > column_width }
  }
}

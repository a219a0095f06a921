// An edition that closed before proofs were saved is set from its words when its data is first
// opened. These tests hold fingerprints of how the releases so far have split and tidied a
// notice, and set it in the first widths.
//
// If one fails, then such an edition would read or break differently. Don't record a new
// fingerprint. Give new notices a new case of `Marked`, and leave the old cases as they were.
import codec
import sha256 { Sha256 }
import ./times
import ./typeset
import ./wording { Marked, Passage, Wording }
import ./words
import ./words { Token }

fn fingerprint(hash: Sha256) -> Text { codec.hex(hash.digest()[..8]) }

// Adds a notice's lines after each number of cuts.
fn add_settings(edit hash: Sha256, wording: Wording) {
  for cuts in 0..=wording.offers.size {
    setting = typeset.set(wording, cuts, widths: :first)
    hash.add("{setting.heading.join("|")}\t{setting.body.join("|")}\t")
  }
}

// These are our own, so that a new version of Stet throws the same numbers.
type Dice { state: Int = 1 }

fn Dice.below(edit self, limit: Size) -> Size {
  @state = @state * 48_271 % 2_147_483_647
  Size(@state % limit)
}

fn Dice.one_of(edit self, choices: [Str]) -> Text { choices[@below(choices.size)] }

const openers: [Str] = ["", "", "", "", "", "", "", "", "", "“", "‘", "«", "\"", "'", "(", "["]

const names: [Str] = [
  "Meg", "and", "at", "home", "Wenbury", "great-grandmother", "née", "Łukasz", "91", "10.30", "p.m",
  "J", "St", "Dr", "Mr", "Mrs", "Ms", "Rev", "Sgt", "Jr", "&", "🌹", "語",
  "Llanfairpwllgwyngyllgogerychwyrndrobwll",
]

const endings: [Str] = [
  "", "", "", "", "", "", "", "", ",", ",", ".", ".", ".", "!", "?", ";", ":", "…", "-", "–", "—",
  ".,", "?!", "...", " –", " ,", " .",
]

const closers: [Str] = [
  "", "", "", "", "", "", "", "", "", "", "", "", "”", "’", "»", "\"", "'", ")", "]", "”,", ").",
]

const spaces: [Str] = [" ", " ", " ", " ", " ", " ", " ", "  ", "\u{a0}", "\t", "\n", "\r\n\r\n"]

fn Dice.text(edit self, word_count: Size) -> Text {
  var text = ""
  for _ in 0..word_count {
    for choices in [openers, names, endings, closers, spaces] { text.add(@one_of(choices)) }
  }

  text
}

fn has_name(tokens: [Token]) -> Bool {
  tokens.any(token => names.any(name => token.text.contains(name)))
}

// Each passage is marked in one of `ways`, and the last word is never offered.
fn Dice.wording(edit self, ways: [Marked]) -> Wording {
  text = @text(14)
  tokens = words.split(text)
  var offers = List<Passage>(), first = @below(3)
  while offers.size < 6 {
    last = first + @below(5)
    if last >= tokens.size or not has_name(tokens[last + 1..]) { break }
    if has_name(tokens[first..last + 1]) {
      passage = Passage { ..Passage(tokens, first, last), marked: ways[@below(ways.size)] }
      offers.insert(@below(offers.size + 1), passage)
    }

    first = last + 1 + @below(3)
  }

  Wording { section: :deaths, heading: @text(1) + "DAY, Margaret", text, offers }
}

fn fingerprint_of_notices(ways: [Marked]) -> Text {
  var dice = Dice {}, hash = Sha256()
  for _ in 0..3_000 { add_settings(edit hash, dice.wording(ways)) }
  fingerprint(hash)
}

test "notices are set just as they were when their editions closed" {
  set_time_limit(2m)
  expect fingerprint_of_notices([:unrecorded]) == "41a820c4f4eb522e"
  expect fingerprint_of_notices([:exactly]) == "41a820c4f4eb522e"
  expect fingerprint_of_notices([:by_words]) == "499b315756fd195f"
  expect fingerprint_of_notices([:unrecorded, :by_words, :exactly]) == "5d77d9891710e71b"
  expect fingerprint_of_notices([:by_words_2]) == "35f0f964517f5d22"
  expect fingerprint_of_notices([:by_words_2, :exactly]) == "56d5925ad459016e"
  expect fingerprint_of_notices([:by_words_3]) == "72fdbef277548903"
  expect fingerprint_of_notices([:by_words_3, :exactly]) == "a139ba911cf66d99"
}

// No form mixes two releases' passages in one notice, but the server has always accepted that.
test "so are notices whose passages were marked under different rules" {
  set_time_limit(2m)
  expect fingerprint_of_notices([:by_words, :by_words_3, :exactly]) == "df400fd2c8845299"
  expect fingerprint_of_notices([:unrecorded, :by_words, :by_words_2, :by_words_3])
    == "c6bcbb05e178beba"
}

test "in the first widths, every character is as wide as it was, and so is a column" {
  set_time_limit(2m)
  var hash = Sha256()
  for code in 0..0x2_0000 {
    character = Char.of(u32(code)) else continue
    for face in [times.Face.regular, :bold] {
      hash.add("{times.width_of(character, face, widths: :first)} ")
    }
  }

  expect fingerprint(hash) == "73f9a93b01bf8403"
  expect typeset.column_width == 16_000
}

// This also notices a new version of Unicode that has other spaces, small letters or digits.
test "each character of the alphabets and their punctuation is split and tidied as it was" {
  set_time_limit(2m)
  marked = each(Marked.by_words, :by_words_2)
  var hash = Sha256()
  for code in 0..0x3100 {
    c = Char.of(u32(code)) else continue
    text = "Ann{c} Bo. {c}Cy {c}. Di.{c} {"0".repeat(20)}{c}{"0".repeat(20)}"
    tokens = words.split(text)
    last = tokens.find_where(token => token.text.starts_with("Di")) else never
    passage = Passage { ..Passage(tokens, 1, last), marked }
    hash.add("{tokens.size} ")
    add_settings(edit hash, Wording { section: :deaths, heading: "A", text, offers: [passage] })
  }

  expect fingerprint(hash) == "1c3c90d71f0daa13"
}

// Sets a notice in lines of one column's width. The sender's preview, the editor's page and the
// proof all draw these lines as they are, so a browser never decides where one ends.
import unicode
import ./times
import ./times { Face, Widths }
import ./wording { Wording }
import ./words

// A new width would rebreak the lines of a closed edition whose proof hasn't been saved yet.
// It's in thousandths of an em. site/style.css has the same width, as --column.
pub const column_width = 16_000

// A line keeps the space or the line break that ends it.
pub data Setting { heading: List<Text>, body: List<Text> }

pub fn Setting.lines(self) -> Int { @heading.size + @body.size }

pub fn set(wording: Wording, cuts: Size, widths: Widths = :current) -> Setting {
  require cuts <= wording.offers.size
  claim result.body.join("") == words.join(wording.tokens_after(cuts))
  claim result.heading.join("") == words.join(words.split(wording.heading))

  Setting {
    heading: break_lines(words.join(words.split(wording.heading)), :bold, widths: widths),
    body: break_lines(wording.text_after(cuts), :regular, widths: widths),
  }
}

fn break_lines(text: Str, face: Face, widths: Widths = :current) -> List<Text> {
  // Breaking lines never adds, drops or moves a character.
  claim result.join("") == text

  var lines = List<Text>(), rest = text
  while not rest.is_empty() {
    invariant lines.join("") + rest == text

    line = rest.first_bytes(first_line_size(rest, face, widths))
    lines.push(line)
    rest = rest[line.size..]
  }

  lines
}

// A line takes all that fits, and ends after a space or a hyphen. Most of a notice is names, so no
// hyphen is ever added. A word that's wider than the column is split at the column's edge,
// which is never before an accent, since that takes no room.
fn first_line_size(text: Str, face: Face, widths: Widths) -> Int {
  var width = 0, last_break: Int? = none
  for (at, character) in unicode.char_indices(text) {
    if character == '\n' { return at + 1 }
    width += times.width_of(character, face, widths: widths)
    if width > column_width and character != ' ' { return last_break else at }
    if character is ' ' | '-' { last_break = at + 1 }
  }

  text.size
}

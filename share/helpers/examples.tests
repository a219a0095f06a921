// The notices and alphabets that several files of tests use.
import unicode
import ../wording { Wording, offering_quotes }

// Returns a death notice that offers these passages, in this order.
pub fn offering(heading: Str, text: Str, quotes: [Str]) -> Wording {
  offering_quotes(:deaths, heading, text, quotes)
}

// It takes five lines. The first passage saves none, the first two save one, and all three save
// two.
pub fn meg() -> Wording {
  offering(
    "DAY, Meg",
    "Peacefully, at home, on Monday.\nGran to Ann, Bo and Cy, and a friend to all who knew her.\nNo flowers, please.",
    [", at home", ", and a friend to all who knew her", "No flowers, please."],
  )
}

pub fn short() -> Wording { offering("ROE, Al", "Suddenly, at sea.", [", at sea"]) }

// It takes four lines, and losing three words saves one.
pub fn al() -> Wording {
  offering("ROE, Al", "Suddenly.\nAt sea.\nMissed by all.", ["Missed by all."])
}

// Each paragraph of these takes a line.
pub fn abel() -> Wording { funeral("ABEL, Ann", "She was loved by us all.") }
pub fn bell() -> Wording { funeral("BELL, Bo", "He will be much missed.") }
pub fn cox() -> Wording { funeral("COX, Cy", "No flowers.") }
pub fn lee() -> Wording { offering_quotes(:births, "LEE, Kit", "A son.", []) }
pub fn roe() -> Wording { offering("ROE, Al", "At sea.", []) }

pub fn day() -> Wording {
  offering("DAY, Meg", "Died on Monday.\nNo flowers.\nAll welcome.", [
    "No flowers.", "All welcome.",
  ])
}

fn funeral(heading: Str, offered: Str) -> Wording {
  offering(heading, "Died on Monday.\nFuneral on Friday.\n{offered}", [offered])
}

// These are in small letters, and are typed from each alphabet and not from times.stet.
pub const romanian = "ăâîșțşţ"
pub const greek = "αβγδεζηθικλμνξοπρσςτυφχψωάέήίόύώϊϋΐΰ"
pub const cyrillic = "абвгдеёжзийклмнопрстуфхцчшщъыьэюяґєіїўђјљњћџѓќѕѐѝ"
pub const vietnamese = "àáảãạăằắẳẵặâầấẩẫậđèéẻẽẹêềếểễệìíỉĩịòóỏõọôồốổỗộơờớởỡợùúủũụưừứửữựỳýỷỹỵ"

pub fn in_both_cases(small: Str) -> List<Char> {
  small.chars.list().flat_map(letter => [letter, unicode.upper_char(letter)])
}

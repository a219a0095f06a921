// How wide each character is in Times, in thousandths of an em. The server has no fonts to measure
// with, and it has to break lines just as every page does.
part first_widths

import unicode

pub type Face = regular | bold

// The `first` widths are those in first_widths.stet, and the `current` ones add the lists below.
pub type Widths = first | current

// Any other character is given room for an emoji, so that its line can't stick out.
const widest = 1_250

pub fn width_of(character: Char, face: Face, widths: Widths = :current) -> Int {
  frozen = if face is :bold { frozen_bold.get(character) } else { frozen_regular.get(character) }
  if frozen is some(width) { return width }
  if widths is :first { return widest }

  added = if face is :bold { bold_widths.get(character) } else { regular_widths.get(character) }
  added else if is_accent(character) { 0 } else { widest }
}

// The invisible marks aren't accents. One of them turns the character before it into an emoji.
fn is_accent(character: Char) -> Bool {
  unicode.mark_category(character) is some(:nonspacing_mark)
    and not unicode.is_default_ignorable(character)
}

fn by_character(groups: [(Int, Str)]) -> Map<Char, Int> {
  var widths = Map<Char, Int>()
  for (width, characters) in groups {
    for character in characters.chars { widths[character] = width }
  }

  widths
}

// These complete Romanian, Vietnamese, modern Greek and everyday Cyrillic.
const regular_widths = by_character([
  (269, "ΐίιϊ"),
  (278, "țіїјỉị"),
  (333, "ΙΪІЇỈỊ"),
  (351, "ґ"),
  (389, "șЈѕ"),
  (395, "з"),
  (396, "ς"),
  (402, "τ"),
  (410, "гѓ"),
  (411, "Ί"),
  (414, "ζ"),
  (420, "έε"),
  (429, "эє"),
  (437, "т"),
  (442, "γ"),
  (444, "χаесѐёạảấầẩẫậắằẳẵặẹẻẽếềểễệ"),
  (446, "ξ"),
  (450, "Ґ"),
  (452, "ν"),
  (456, "ь"),
  (460, "я"),
  (471, "δ"),
  (472, "в"),
  (479, "θ"),
  (483, "ђ"),
  (485, "λ"),
  (486, "кќ"),
  (495, "ΰυϋύ"),
  (499, "ρл"),
  (500, "οόорухћўọỏốồổỗộụủỳỵỷỹ"),
  (501, "З"),
  (503, "ч"),
  (504, "κ"),
  (505, "π"),
  (509, "βбд"),
  (517, "ъ"),
  (523, "ήη"),
  (524, "άα"),
  (529, "ơớờởỡợ"),
  (535, "ийнпцѝџ"),
  (536, "μ"),
  (539, "σ"),
  (542, "ưứừửữự"),
  (556, "ȘΡЅР"),
  (574, "БЬ"),
  (577, "φ"),
  (578, "ΓЃГ"),
  (582, "Σ"),
  (611, "ȚΕΖΤЀЁЕТẸẺẼẾỀỂỄỆ"),
  (626, "ψ"),
  (633, "м"),
  (643, "ΔΞ"),
  (648, "ф"),
  (650, "Ч"),
  (658, "ωώ"),
  (660, "ЄЭ"),
  (667, "ΒЌВКСЯ"),
  (672, "ы"),
  (678, "Л"),
  (682, "Д"),
  (691, "ж"),
  (694, "Έ"),
  (706, "Ъ"),
  (708, "ЎУ"),
  (722, "ƠΆΌΑΗΘΚΝΟΠΥΧΫЍЏАИЙНОПХЦẠẢẤẦẨẪẬẮẰẲẴẶỌỎỐỒỔỖỘỚỜỞỠỢỤỦỲỴỶỸ"),
  (723, "њ"),
  (725, "Λ"),
  (727, "љ"),
  (731, "Φ"),
  (738, "Ψ"),
  (741, "Ћ"),
  (743, "ΏΩ"),
  (747, "ю"),
  (752, "Ђ"),
  (770, "шщ"),
  (771, "ƯỨỪỬỮỰ"),
  (790, "Ф"),
  (808, "Ή"),
  (816, "Ύ"),
  (872, "ЉЊЫ"),
  (889, "ΜМ"),
  (896, "Ж"),
  (1009, "ШЩ"),
  (1028, "Ю"),
])

const bold_widths = by_character([
  (278, "іїỉị"),
  (310, "ΐίιϊ"),
  (333, "țј"),
  (389, "șΙΪІЇѕґỈỊ"),
  (402, "з"),
  (413, "ζ"),
  (422, "ς"),
  (427, "έε"),
  (432, "эє"),
  (444, "есѐёẹẻẽếềểễệ"),
  (446, "ξ"),
  (447, "ν"),
  (454, "гѓ"),
  (461, "τ"),
  (462, "χ"),
  (468, "γ"),
  (491, "λт"),
  (500, "οόЈабоухўạảấầẩẫậắằẳẵặọỏốồổỗộỳỵỷỹ"),
  (506, "д"),
  (519, "ΰδυϋύ"),
  (520, "Ґ"),
  (522, "Ίθ"),
  (527, "β"),
  (528, "З"),
  (529, "ь"),
  (535, "ρ"),
  (537, "ђ"),
  (540, "в"),
  (541, "я"),
  (544, "σ"),
  (548, "π"),
  (554, "ơớờởỡợ"),
  (555, "κ"),
  (556, "ȘЅрћụủ"),
  (558, "άα"),
  (561, "л"),
  (564, "ч"),
  (567, "μ"),
  (568, "ήη"),
  (576, "ийкнпцќѝџ"),
  (583, "ъ"),
  (600, "ưứừửữự"),
  (611, "ΡР"),
  (624, "φ"),
  (627, "Δ"),
  (636, "ΓЃГ"),
  (654, "Σ"),
  (661, "БЬ"),
  (667, "ȚΒΕΖΤЀЁВЕТẸẺẼẾỀỂỄỆ"),
  (677, "Ξ"),
  (678, "ЄЭ"),
  (681, "м"),
  (688, "ψД"),
  (692, "ф"),
  (717, "Λ"),
  (722, "ΆΑΝΥΧΫАСХЯẠẢẤẦẨẪẬẮẰẲẴẶỤỦỲỴỶỸ"),
  (725, "ЌКж"),
  (731, "ωώ"),
  (734, "ЎУЧ"),
  (745, "Л"),
  (764, "ю"),
  (765, "Ъ"),
  (778, "ƠΌΗΘΚΟΠЍЏИЙНОПЦỌỎỐỒỔỖỘỚỜỞỠỢ"),
  (780, "Ψљ"),
  (781, "ы"),
  (796, "ƯỨỪỬỮỰ"),
  (797, "њ"),
  (799, "Έ"),
  (800, "ЂЋ"),
  (801, "ΏΩ"),
  (829, "Φ"),
  (844, "шщ"),
  (859, "Ф"),
  (865, "Ύ"),
  (909, "Ή"),
  (944, "ΜМ"),
  (982, "Ы"),
  (989, "Ж"),
  (1002, "Њ"),
  (1003, "Љ"),
  (1098, "ШЩ"),
  (1126, "Ю"),
])

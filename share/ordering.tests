import ./standing { Order, Place, Standing }
import ./wording { Section, offering_quotes }

fn entry(heading: Text, standing: Standing = :waiting, section: Section = :deaths) -> Entry {
  wording = offering_quotes(section, heading, "At sea.", [])
  Entry { id: heading, revision: 1, wording, standing }
}

fn at(column: Size, order: Order) -> Standing { :approved(Place { column, order }, 0) }

fn reading(entries: [Entry], ordering: Ordering) -> Text {
  entries.sorted_by(it => ordering.key(it)).map(it => copy it.id).join(" / ")
}

fn a_to_z(headings: Str) -> Text {
  reading(headings.split_text(" / ").list().map(heading => entry(heading)), :a_to_z)
}

test "A to Z goes word by word, and ignores capitals, accents and punctuation" {
  in_order = each(
    "DAY, Meg / DAYE, Al / de Vere, Jo / ÉDEN, Li / OAKES, Sam / O'NEILL, Pat / ORR, Di",
    "DE / de Vere / DEAN / OAKES / O’Hara / O´Neill / (ORR)",
    "LEE / Łuk / LYNN / ODELL / Ørsted / OWEN",
    "Cady / Cæsar / Cage / Strasa / Straße / Strast",
    "E\u{301}den / EDGE / Nguyễn An / NGUYEN Bao",
    "ABARA, Bo / ABARA – COLLINS / ABARA & DAY / SMITH, Zoe / SMITHERS / SMITH-JONES",
    "♥ / 100 years / 25 years / ABEL / ZOLA / Þór / Ωμέγα / Яков / 李",
  )

  expect a_to_z(in_order.split_text(" / ").list().reversed().join(" / ")) == in_order
}

test "equal headings stay in the order sent" {
  sent = each("DAY, Meg / dáy meg. / Day — Meg", "Day — Meg / dáy meg. / DAY, Meg")
  expect a_to_z("ROE / {sent}") == "{sent} / ROE"
}

test "as arranged, the page reads down each column, and then come those that are waiting" {
  entries = [
    entry("sent first"),
    entry("next column", at(1, [-1])),
    entry("foot", at(0, [10])),
    entry("between", at(0, [2, 0])),
    entry("also waiting"),
    entry("top", at(0, [2])),
  ]
  expect reading(entries, :as_arranged)
    == "top / between / foot / next column / sent first / also waiting"
}

test "in either order, the sections come in their usual one" {
  entries = [entry("A", at(0, [1]), :thanks), entry("B", at(0, [2])), entry("C", section: :births)]
  expect reading(entries, each(Ordering.a_to_z, :as_arranged)) == "C / B / A"
}

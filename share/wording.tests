import ./helpers/examples { offering }

const grandmother = "Peacefully, at home.\nGran to Ann, Bo and Cy, and a friend to all."

test "passages go in the sender's order, and not in the order that they're written" {
  wording = offering("DAY, Meg", grandmother, [", and a friend to all", ", at home"])
  expect wording.text_after(0) == grandmother
  expect wording.text_after(1) == "Peacefully, at home.\nGran to Ann, Bo and Cy."
  expect wording.text_after(2) == "Peacefully.\nGran to Ann, Bo and Cy."
}

test "cutting a whole paragraph leaves no blank line" {
  expect offering("DAY", "One.\nTwo.\nThree.", ["Two."]).text_after(1) == "One.\nThree."
  expect offering("DAY", "One.\nTwo.", ["One."]).text_after(1) == "Two."
}

test "passages have to quote the text, have a word, keep apart and leave something" {
  tokens = words.split("Ann, Bo and Cy.")
  expect problem_with(tokens, [Passage(tokens, 1, 2), Passage(tokens, 3, 4)]) is none

  misquoted = Passage { first: 2, last: each(1, 2, 99), quote: "Cy" }
  expect problem_with(tokens, [misquoted]) is not none
  expect problem_with(tokens, [Passage(tokens, 1, 1)]) == "A passage needs at least one word."
  expect problem_with(tokens, [Passage(tokens, 2, 3), Passage(tokens, 1, 2)])
    == "That runs into a passage that you've already marked."
  expect problem_with(tokens, [Passage(tokens, 0, 2), Passage(tokens, 3, 4)])
    == "Some of the notice has to stay."
}

test "up to 12 passages can be offered" {
  tokens = words.split("word ".repeat(20))
  offers = List.filled_by(13, i => Passage(tokens, i, i))
  expect problem_with(tokens, offers[..12]) is none
  expect problem_with(tokens, offers) == "You can mark up to 12 passages."
}

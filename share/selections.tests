import ./helpers/lengths { choices_of }

test "the kindest selection isn't always the one that takes the cheapest cut first" {
  choices = [
    choices_of([(5, 0), (4, 2)]),
    choices_of([(5, 0), (4, 4)]),
    choices_of([(5, 0), (3, 5)]),
  ]
  (room, cuts) =
    each((15, [0, 0, 0]), (14, [1, 0, 0]), (13, [0, 0, 1]), (12, [1, 0, 1]), (11, [1, 1, 1]))
  expect (kindest(choices, room) else never).trims.map(trim => Int(trim.cuts)) == cuts
  expect kindest(choices, 10) is none
}

test "a tie goes to the choice that's listed first, starting from the last notice" {
  wordless = choices_of([(5, 0), (4, 0)])
  (choices, room, cuts) = each(
    ([wordless, wordless], 10, [0, 0]),
    ([wordless, wordless], 9, [1, 0]),
    ([wordless, wordless.reversed()], 10, [0, 1]),
  )
  expect (kindest(choices, room) else never).trims.map(trim => Int(trim.cuts)) == cuts
}

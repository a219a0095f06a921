import ./helpers/lengths { choices_of }

test "the kindest selection isn't always the one that takes the cheapest cut first" {
  choices = [
    choices_of([(5, 0), (4, 2)]),
    choices_of([(5, 0), (4, 4)]),
    choices_of([(5, 0), (3, 5)]),
  ]
  (room, cuts) =
    each((15, [0, 0, 0]), (14, [1, 0, 0]), (13, [0, 0, 1]), (12, [1, 0, 1]), (11, [1, 1, 1]))
  expect (kindest(choices, room) else never).trims.map(trim => Int(trim.cuts)) == cuts
  expect kindest(choices, 10) is none
}

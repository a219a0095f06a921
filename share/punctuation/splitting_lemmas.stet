// Splitting a token into pieces makes no difference to the text that it's joined into.
part of punctuation

proof fn pieces_read_alike(before: [Token], token: Token, found: [Token]) {
  require are_pieces_of(found, token)
  claim words.joined(before + found) == words.joined(before + [token])

  stops_follow(before, found)
  prove found == [found[0]] + found[1..]
  prove found[0].text.bytes + found[1..].flat_map(piece => piece.text.bytes) == token.text
}

proof fn stops_follow(before: [Token], found: [Token]) {
  require found.size > 0
  require every i in 1..found.size {
    found[i].is_stop and found[i].paragraph == found[0].paragraph
  }

  claim words.joined(before + found)
    == words.joined(before + [found[0]]) + found[1..].flat_map(piece => piece.text.bytes)

  if found.size > 1 {
    stops_follow(before, found[..found.size - 1])
    prove (before + found)[..before.size + found.size - 1] == before + found[..found.size - 1]
    prove found[1..] == found[..found.size - 1][1..] + [found[found.size - 1]]
  }
}

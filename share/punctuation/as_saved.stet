// What has to stay true for saved notices to read as they did, where no test could try every word.
// If this isn't proved, don't change it. Give new notices a new case of `Marked`.
part of punctuation

// Before a capital, a period ends its sentence after any word but a letter or one of six titles.
pub proof fn no_title_is_added(all: [Token], at: Size, passage: Passage) {
  require 0 < at < all.size and passage.marked.is_by_words()
  require all[at].text == "." and all.get(at + 1)?.is_stop != true
  require all[at..].first_where(is_word) is some(next) and not starts_small(next)

  spec word = after_last_period(all[at - 1].text)
  claim (release_of(passage.marked) is some(release) and release.ends_sentence(all, at, passage))
    or word.char_count() == 1
    or word is "St" | "Dr" | "Mr" | "Mrs" | "Ms" | "Rev"
}

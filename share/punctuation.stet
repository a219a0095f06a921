// Tidies the punctuation that a cut leaves. This file has the kinds of mark, and each step has a
// part of its own, in the order below.
//
// A saved notice has to read as its sender saw it. So a change that gives other answers here needs
// a new case of `Marked` and a new row in releases.stet, and has to leave the old ones as they
// read. as_printed.tests checks that.
part punctuation/splitting, punctuation/splitting_lemmas
part punctuation/sentences
part punctuation/choosing
part punctuation/moving_up
part punctuation/releases, punctuation/as_saved

import unicode
import ./wording { Marked, Passage }
import ./words
import ./words { Token }

fn is_ending(c: Char) -> Bool { c is '.' | '!' | '?' }
fn is_pause(c: Char) -> Bool { c is ',' | ';' | ':' | '…' | '-' | '–' | '—' }
fn is_opener(c: Char) -> Bool { c is '“' | '‘' | '«' | '"' | '\'' | '(' | '[' }
fn is_closer(c: Char) -> Bool { c is '”' | '’' | '»' | '"' | '\'' | ')' | ']' }

fn is_all(text: Str, is_wanted: fn(Char) -> Bool) -> Bool {
  unicode.split_suffix_where(text, is_wanted).0.is_empty()
}

fn starts_with(token: Token, is_wanted: fn(Char) -> Bool) -> Bool {
  not unicode.split_prefix_where(token.text, is_wanted).0.is_empty()
}

fn ends_with(text: Str, is_wanted: fn(Char) -> Bool) -> Bool {
  not unicode.split_suffix_where(text, is_wanted).1.is_empty()
}

// A dash or a comma with a space on each side isn't a stop, but nor is it a word. words.stet
// says when to use this meaning of "word".
pub fn is_word(token: Token) -> Bool {
  not token.is_stop and not is_all(token.text, c => is_ending(c) or is_pause(c))
}

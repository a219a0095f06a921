# Notes

There are no open questions about the spec.

## Rules that must always hold
**A reader** is anyone who has joined. **An editor** can also see every notice and its contact details. **An admin** is an editor who can also give roles, and demote or disable another admin. **A visitor** can only sign in or join.

1. A printed notice is its sender's own words, minus only passages that they offered, taken in their order. It's exactly what they could read for that number of cuts before they sent it, so a saved notice keeps the rules for punctuation that it was sent under until it's revised.
2. Nobody but its sender can change a notice's words or passages, or withdraw it.
3. Only an editor can approve, place, cut, leave out or mark a notice, see, accept or undo a plan, see the proof, or open, change or close an edition.
4. No cut is made unless it saves a line. One that was made under older widths and no longer does stays until an editor puts the words back, which the desk proposes once its column fits.
5. A revised notice loses its cuts, and isn't printed until an editor has approved it again.
6. An editor never approves or cuts a version of a notice that their screen hadn't shown. A decision on a notice is refused too if another editor has just put it on the page, taken it off or left it out.
7. An edition closes only when every column fits, and each of its notices is approved or left out.
8. After closing, nothing about an edition or its notices changes, apart from news of a letter, and it takes no new ones. Its proof, its text, the desk and each sender's screens keep the lines, dividers and order that it closed with, whatever a later release does about punctuation, widths or line breaks. One that closed before proofs were saved is saved as the server starts, in the widths that it had.
9. A reader sees only their own notices.
10. Contact details never appear on the proof.
11. A reader can't send a notice to a sample. They aren't offered one, and are refused as if there were no such edition.
12. An edition is never removed while it has someone else's notice, and no notice is left without its edition. The editor's own notices are deleted with it.
13. An accepted plan is exactly the one that the editor saw. Every column fits, and no other breaks and permitted cuts for that order lose fewer words.
14. A notice that's marked "Keep whole" has all its words. Marking restores them, no plan, proposal, undo or choice by hand cuts it, and lifting the mark cuts nothing.
15. Undoing straight after accepting gives exactly the page that was there before, however often that plan was accepted. The one exception is a cut that no longer saves a line because the widths have changed. Rule 4 stops an undo from making that again, so its notice returns with all its words.
16. An undo happens entirely or not at all, and changes no other edition. If it's refused, the editor is told why.
17. An editor is never told that a sender knows their notice was left out, unless the relay has taken its latest letter. If that's refused, or still fails after three days, the desk marks the notice "Email not sent" and its sheet says to phone. That mark lasts through restarts and closing, until the notice is no longer left out or has a newer letter, and never prevents closing. The sheet says neither thing while the letter waits, in a sample, or for an older release's letter, unless that was given up in the 30 days before the upgrade.

## Other rules that a user would notice
**Writing**
- A notice has one of seven sections, a heading of up to 80 characters, a text of up to 1,500 and up to 12 passages. A name can have 100 characters, a phone number 30, and a reason for leaving out 300.
- A passage is whole words, with any punctuation that's marked with them. Passages can't overlap, and the heading is never cut.
- A new or revised notice is refused if its heading or its text has only invisible characters, or if its cuts could leave no word. One that was saved like that can still be placed, or given a new phone number.
- Punctuation and invisible characters that stand alone don't count as words, and nor do `|`, `~` and `−`, which people type as dashes. An "&", an emoji or a sign such as "+" or "£" does. So cutting a line such as "* * *" loses none, and a plan may do that to get more notices into an earlier column.
- Extra spaces and blank lines are dropped. A new line begins a paragraph.
- A change to the section, the heading, the words, the spaces between them, the passages or their order is a revision. A new phone number isn't. Closing is the only deadline, even for a notice that was left out.
- Editing a marked word removes that mark. Other marks stay on their words, but one is removed too if its words are repeated at the edit, so that the text can't show which stayed.
- An edition takes new notices until it closes or its day has passed, in UTC. A reader can send 30 for one edition.
- An unfinished notice keeps its edition, even through a reload. If that has closed, or is a sample and they're a reader, the form keeps their words and marks, and tells them to choose another.
- Withdrawing a notice deletes it.
- A sender can copy a notice to another edition if it was left out, or its edition has closed or is a sample. The copy is set by today's rules.

**Punctuation after a cut**
- Cutting a passage that was marked by its words tidies the `. ! ? , ; : …` and dashes there, whatever else has gone. Quotation marks and brackets belong to the words that they touch. No capital changes, and nothing is added.
- A sentence keeps its closing mark as long as it keeps a word, even if that mark was inside a passage. No mark is left at the start of a sentence or paragraph, or against another, and no comma is left to end a paragraph, unless its sentence carries on.
- A period ends a sentence unless it's inside a passage and looks like an abbreviation's. That's when it follows a single letter or St, Dr, Mr, Mrs, Ms or Rev, or comes before a small letter or a digit.
- An exclamation or question mark ends a sentence, unless a closing quotation mark or bracket and then a small letter follow it.
- A sentence carries on past a line that ends in a comma, semicolon or colon, or with no mark before a small letter, looking past any quotation marks and brackets. It's tidied as if it were on one line, and keeps its line breaks. A mark that has lost all the words before it on its line goes up to its sentence's last word.
- If the sender clicked punctuation at either end of a passage, all that it holds goes when it's cut.
- A revision or a copy of an older notice is tidied by today's rules, as the form shows. If its clicks weren't recorded, its punctuation counts as clicked only where clicking words couldn't have marked it.

**Setting**
- A column is 16 ems of Times, ragged on the right. A line ends at a space or after a hyphen, and no hyphen is added. A word that's wider than the column is split. An open edition is always set by today's widths.
- There are widths for ASCII, the accented letters of Western and Central Europe, Romanian, Vietnamese, modern Greek, the Cyrillic of Russian, Ukrainian, Belarusian, Bulgarian, Serbian and Macedonian, and `‘ ’ “ ” – — … · † £ € ½`. An accent that's a character of its own takes no room, and stays on its letter's line.
- Any other character gets an emoji's room, which is 1¼ ems, even an invisible one or each part of an emoji. A device with no font like Times shows the same lines at a slightly different width.
- A section's name takes two lines, at the top of a column and wherever the section changes. The rule between two notices takes one. A notice is never split between columns.

**Editing**
- A page has 1 to 5 columns of 10 to 200 lines. That can change until it closes, but a column that has notices can't be dropped. There's one real edition to a day.
- Putting a waiting or left-out notice on the page approves it. Taking one off restores its words, and moving it between columns doesn't.
- A revised notice keeps its place, and one that was left out returns to those that are waiting. Until a revision on the page is approved, nothing is proposed for its column, and "Fit the page" names it and gives no plan.
- A draft proof marks such a revision, on screen and on paper, without moving a line. A draft's text begins with "[Draft: not for print]" and a blank line, and has "[Revised: not yet approved]" just above each revision's heading.
- Overrun is counted by column. The proposal makes a column fit with the fewest words lost, even if one family then loses more than another. If no cuts are enough, it's those that come closest.
- A proposal adds to the cuts that have been accepted, and never swaps one for another. When a column has room again, the proposal is to put words back.
- An editor can mark any notice in an open edition "Keep whole". The mark lasts through moves, taking off, leaving out and revisions, but isn't copied to another edition. It shows on the desk and in the plan, and never on the proof, in the text or to the sender.
- A sender is emailed the reason as soon as their notice is left out. A letter that's still waiting for the relay is dropped if there's a newer one about that notice, or the notice is deleted. One that the relay has begun to take can't be called back, and a later bounce isn't shown.

**Samples**
- A sample is marked as one on every screen and in its download's name, though not in its text, and sends no mail. Its invented notices belong to the editor who loaded it.
- An editor's form offers samples after the real editions.
- A reader's notice that's already in a sample is still theirs to revise or withdraw. Its screen says that it won't be printed, and never that it has gone to press.

**Fitting the page**
- A plan has all the notices that are on the page or waiting. It draws each in full with its cuts struck through, gives the lines that each would take, each column's spare lines and the words lost in all, and marks the notices that accepting would approve.
- The page reads down each column, from the left, with sections in their usual order. Within a section, "As arranged" keeps the page's reading order, and then has the waiting notices in the order sent. "A to Z" is shown first, and each says how many words it loses.
- "A to Z" compares headings word by word, ignoring capitals, accents, punctuation, symbols and emoji, and equal ones go in the order sent. Only spaces part words, so SMITH-JONES comes after SMITHERS. A heading with nothing left comes first.
- Digits come before letters, and are compared one at a time, so "100" comes before "25". Ł, Ø and Đ count as L, O and D, and Æ, Œ and ß as AE, OE and ss. Any other letter comes after Z, in Unicode's order.
- A plan starts from each notice's full text, so it may undo cuts that were accepted. Of plans that lose as many words, it's the one whose heaviest loss to a single notice is smallest, and then the one with most notices in column 1, then in column 2, and so on. Any further tie goes the same way every time.
- If an order can't fit, there's nothing to accept. The editor is told the least depth at which it would, or that 200 lines aren't enough, and each notice whose leaving out would alone be enough at the present depth.
- With 150 notices and the largest page, the answer comes within two seconds.
- Nothing changes until a plan is accepted. Accepting approves, places and cuts all the notices together, and mails nobody. It's refused if the plan for that order has changed, which includes its spare lines, its marks and which notices it would approve, or if one of its own notices has been revised. A new phone number isn't a change, and nor is a move or a cut by hand that leaves the plan as it was.

**Undoing a plan**
- The desk offers "Undo the plan" to every editor, until it's used or the edition closes. It asks first, and mails nobody. An undo that was meant for a plan which has since been replaced is refused.
- Accepting a plan that changes no notice's column, order, cuts or approval leaves the undo as it was, and makes none if there was none. The plan's screen says that it's already in place.
- Each notice that was on the page just before accepting returns to its column and position, with the cuts that it had, even if it has since been moved, cut or taken off. Any other that's on the page goes back to waiting, with all its words.
- A notice that's now left out stays out, one that has been withdrawn stays gone, and no "Keep whole" mark changes.
- One that has been revised since returns without cuts. It stays approved if it's on the page and approved now, and otherwise it's a revision to review.
- The page keeps its present size, so a column may run over. Undoing is refused if a notice would return to a column that has been dropped, and each such column is named. It can be tried again.

# Notes

## Rules that must always hold
**A reader** is anyone who has joined. They send notices, and can see, revise and withdraw their own. **An editor** can also open editions, see every notice and its contact details, arrange, cut or leave out notices, mark them "Keep whole", fit the page, undo a plan, see the proof and close an edition. **An admin** is an editor who can also give roles. **A visitor** can only sign in or join.

1. A printed notice is its sender's own words, minus only passages that they offered, taken in their order. It's exactly what they could read for that number of cuts before they sent it.
2. Nobody but its sender can change a notice's words or passages, or withdraw it.
3. Only an editor can approve, place, cut, leave out or mark a notice, see, accept or undo a plan, or open, change or close an edition.
4. No cut is made unless it saves a line.
5. A revised notice loses its cuts, and isn't printed until an editor has approved it again.
6. An editor never approves or cuts a version of a notice that their screen hadn't shown.
7. An edition closes only when every column fits, and each of its notices is approved or left out.
8. After closing, nothing about an edition or its notices changes, apart from news of a letter, and it takes no new ones. It keeps the lines, dividers and order that it closed with, whatever a later release does about punctuation, widths or line breaks.
9. A reader sees only their own notices.
10. Contact details never appear on the proof.
11. A reader can't send a notice to an edition that isn't for print.
12. An edition is never removed while it has someone else's notice, and no notice is left without its edition.
13. An accepted plan is exactly the one that the editor saw. Every column fits, and no other breaks and permitted cuts for that order lose fewer words.
14. A notice that's marked "Keep whole" has all its words.
15. Undoing straight after accepting gives exactly the page that was there before, however often that plan was accepted. The one exception is a cut that no longer saves a line because the widths have changed, which rule 4 stops an undo from making again.
16. An undo happens entirely or not at all, and changes no other edition.
17. An editor is never told that a sender knows their notice was left out, unless the relay has taken that letter.

## Other rules that a user would notice
**Writing**
- A notice has one of seven sections, a heading of up to 80 characters and a text of up to 1,500. It can offer up to 12 passages.
- A new or revised notice is refused if its heading or its text has only invisible characters, or if its cuts could leave no word. One that was saved like that still opens, and can be placed or given a new phone number.
- A passage is whole words, with any punctuation that's marked with them. Passages can't overlap, the heading is never cut, and at least one word has to stay.
- Cutting a passage that was marked by its words tidies the punctuation there, whatever else has gone. A sentence keeps its closing mark as long as it keeps a word, even if that mark was inside a passage. No mark is left at the start of a sentence or paragraph, or against another, and no comma is left to end a paragraph, unless its sentence carries on. Of two commas or the like, the later one stays. No capital changes, and nothing is added.
- A sentence that's typed over several lines is tidied as if it were on one, and keeps its line breaks. README.md says when a sentence carries on past a line. A mark that has lost all the words before it on its line goes up to its sentence's last word.
- If the sender clicked punctuation at either end of a passage, all that it holds goes when it's cut, and no sooner.
- A notice that was sent before punctuation was tidied, or under earlier rules for that, reads as it did until its sender revises it. A revision or a copy of it is tidied by today's, as the form shows. If its clicks weren't recorded, its punctuation then counts as clicked only where clicking words couldn't have marked it.
- A change to the section, the heading, the words, the passages or their order is a revision. So is one to the spaces between words. A new phone number isn't.
- Editing a marked word removes that mark. Other marks stay on their words, but one is removed too if its words are repeated at the edit, so that the text can't show which stayed.
- Extra spaces and blank lines are dropped. A new line begins a paragraph.
- Closing is the only deadline for revising, even for a notice that was left out.
- An unfinished notice keeps its edition, even through a reload. If that has closed, or is a sample and they're a reader, the form keeps their words and marks, and tells them to choose another.
- An edition takes new notices until it closes or its day has passed, in UTC. A reader can send 30 for one edition.
- Withdrawing a notice deletes it, with its contact details.
- A notice that was left out, or whose edition has closed or is a sample, can be copied to another edition by its sender.

**Setting**
- A column is 16 ems of Times, ragged on the right. A line ends at a space or after a hyphen, and no hyphen is added. A word that's wider than the column is split.
- An accent that's a character of its own takes no room, and stays on its letter's line. README.md says which characters have their widths in Times, and which get an emoji's room.
- An open edition is always set by today's widths, even its notices that were sent earlier. A cut that was accepted under older widths stays, even if it no longer saves a line, and the desk proposes putting the words back once its column fits.
- A section's name takes two lines, at the top of a column and wherever the section changes. The rule between two notices takes one. A notice is never split between columns.

**Editing**
- A page has 1 to 5 columns of 10 to 200 lines. That can change until it closes, but a column that has notices can't be dropped. There's one real edition to a day.
- Putting a waiting or left-out notice on the page approves it. Taking one off restores its words, and moving it between columns doesn't.
- A decision on a notice is refused if another editor has just put it on the page, taken it off or left it out.
- A revised notice keeps its place on the page, and nothing is proposed for its column until it's approved. Revising one that was left out returns it to those that are waiting.
- A draft proof shows a revised notice in its place, and counts it as still to be reviewed. The sheet marks it, on screen and on paper, without moving a line, and the text has "[Revised: not yet approved]" just above its heading. A final proof has only approved notices.
- An open edition's text begins with "[Draft: not for print]" and a blank line. A closed sample's text doesn't say that it's a sample.
- Punctuation and invisible characters that stand alone don't count as words, and nor do `|`, `~` and `−`, which people type as dashes. An "&", an emoji or a sign such as "+" or "£" does. So cutting a line such as "* * *" loses none, and a plan may do that to get more notices into an earlier column.
- Overrun is counted by column. The proposal is the one that makes a column fit with the fewest words lost, even if one family then loses more than another. The editor can choose other permitted cuts, or leave a notice out with a reason.
- A proposal adds to the cuts that have been accepted, and never swaps one for another. If no cuts are enough, it's those that come closest. When a column has room again, the proposal is to put words back.
- A sender is emailed when their notice is left out, and at closing if it's printed. A letter that's still waiting for the relay is dropped if there's a newer one about that notice, or the notice is deleted. A closed edition can't be reopened.
- A left-out notice's sheet says that its sender was told only once the relay has taken its latest letter. If that's refused, or still fails after three days, the desk marks the notice "Email not sent", and its sheet says to phone. The mark lasts through restarts and closing, until the notice is no longer left out or has a newer letter, and never prevents closing.
- The sheet says neither thing while the letter waits, or in a sample. Nor does it for a letter that was dealt with before this was recorded, unless that was given up in the 30 days before the upgrade.
- A closed edition's saved lines are shown on its proof, in its text, on the desk and on each sender's screens. A copy for another edition is set by today's rules.
- Removing an open edition deletes the editor's own notices in it.
- A sample edition is marked as one on every screen and in its download's name, and sends no mail. Its notices belong to the editor who loaded it.
- Only editors are offered samples, after the real editions. Anyone else's new notice for one is refused as if there were no such edition.
- A notice that's already in a sample stays its sender's, to revise or withdraw. Its screen says that it won't be printed, and never that it has gone to press.

**Keep whole**
- An editor can mark any notice in an open edition, even one that's waiting or left out, and lift the mark. Marking restores its words, and lifting cuts nothing.
- No plan, column proposal or choice by hand cuts a marked notice.
- The mark lasts through moves, taking off, leaving out and revisions. A copy for another edition doesn't have it.
- It shows on the desk and in the plan, and never on the proof, in the text or to the sender.

**Fitting the page**
- "Fit the page" shows a plan for all of an open edition's notices that are on the page or waiting. It strikes the cuts through, gives each column's spare lines and the words lost in all, and marks the notices that accepting would approve. Nothing changes until it's accepted.
- While a revision on the page is unapproved, there's no plan, and each such notice is named.
- The page reads down each column, from the left, with sections in their usual order. Within a section, "A to Z" compares headings word by word, ignoring capitals, accents and punctuation, and equal ones go in the order sent. "As arranged" keeps the page's reading order, and then has the waiting notices in the order sent. "A to Z" is shown first, and each says how many words it loses.
- A plan starts from each notice's full text, so it may undo cuts that were accepted. It loses the fewest words. Of equal plans, it's the one whose heaviest loss to a single notice is smallest, and then the one with most notices in column 1, then in column 2, and so on. Any further tie goes the same way every time.
- If an order can't fit, there's nothing to accept. The editor is told the least depth at which it would, or that 200 lines aren't enough, and each notice whose leaving out would alone be enough at the present depth.
- With 150 notices and the largest page, the answer comes within two seconds.
- Accepting approves, places and cuts all the notices together, and mails nobody. It's refused if the plan for that order has changed, which includes its spare lines, its marks and which notices it would approve, or if one of its own notices has been revised, which one that's left out isn't. A new phone number isn't a change, and nor is a move or a cut by hand that leaves the plan as it was.

**Undoing a plan**
- Once a plan has been accepted, the desk offers "Undo the plan" to every editor, until it's used or the edition closes. It asks first, and mails nobody.
- Accepting a plan that changes no notice's column, order, cuts or approval leaves the undo as it was, and makes none if there was none. The plan's screen says that it's already in place.
- Each notice that was on the page just before accepting returns to its column and position, with the cuts that it had, even if it has since been moved, cut or taken off. Any other that's on the page goes back to waiting, with all its words.
- A notice that's now left out stays out, and one that has been withdrawn stays gone.
- One that has been revised since returns without cuts. It stays approved if it's on the page and approved now, and otherwise it's a revision to review.
- One that's now marked "Keep whole" returns without cuts, and no mark changes. So does one whose cuts no longer save a line, which takes a release that sets type differently.
- The page keeps its present size, so a column may run over. Undoing is refused if a notice would return to a column that has been dropped, and each such column is named. It can be tried again.
- Only the latest plan can be undone, and only once. An undo that was meant for an earlier one is refused. A plan that was accepted before there was an undo can't be undone.
- A refused undo changes nothing, and the editor is told why.

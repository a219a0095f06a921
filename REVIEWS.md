# Reviews
Since these were written, the first review's bugs 1 and 2 and questions 1 and 2 have been dealt with, and so have the second's bug 1 and question 1. The rest still stand.

## 2027-01-09, at b4a588f
This found three small bugs, and none in undoing, closing or privacy. A slash begins a new paragraph, and a passage in brackets is offered by clicking its first and last words. All are Deaths.

### Bugs, worst first
**1. A dash inside a passage counts as a word, so the wrong family is cut.**
- Input: one column of 10 lines, which is 1 over. It has "DAY, Meg", with "Died on Monday. / [Wife – Mum – Nan – friend]. / At rest.", and "BELL, Bo", with "Died on Monday. / [He will be much missed]. / At rest."
- Right: cut DAY, which loses 4 words. Rule 13 of NOTES.md asks for the fewest, and README.md counts a dash as punctuation.
- Seen: the column's proposal and the plan both cut BELL, by 5 words. DAY's sheet says "Without passage 1 (7 words)".

**2. Some Latin letters are given an emoji's room, so words are cut from a column that fits.**
- Input: one column of 10 lines. It has "ABEL, Ann", with "Died on Monday. / Funeral on Friday. / [She was loved by us all].", and "POP, Ion", with "Ștefan Țurcanu, soț și tată, și bunic. / At rest."
- Right: "Fits exactly", as the desk says when the same words are typed with ş and ţ. NOTES.md gives that room only to characters outside the Latin alphabets, and ș and ț are Romanian's own letters.
- Seen: "bunic." goes to a second line, though the first has room for it. The column is "1 line over", and the proposal cuts 6 words from ABEL.
- Vietnamese is set short too ("Nguyễn Thị Hương, người mẹ yêu quý."), and so is "Renée" if its accent is a character of its own.

**3. A sentence that ends in "…" loses its closing mark to a cut.**
- Input: "We miss you, [dear Nan…] Funeral on Friday."
- Right: "We miss you… Funeral on Friday.", as when it's typed with three periods. NOTES.md says that a sentence keeps its closing mark as long as it keeps a word.
- Seen: "We miss you, Funeral on Friday." If "Funeral" begins a new paragraph, the first ends "We miss you", with no mark.
- Likewise "Gone too soon… [Funeral on Friday]." gives "Gone too soon.", with the period of the sentence that has gone. The sender's preview does show all of these.

### For the owner to decide
README.md or NOTES.md names each of these gaps. Each was tried, and could hurt someone.
1. **Accepting the same plan twice loses the hand-made page for good.** NOTES.md asks about two editors, but one is enough. On the ticket's "My page", accept "A to Z", press the browser's Back, and accept again. Or lose the reply, reload the plan and accept. Undoing then gives the plan again, with no warning and no further undo. The plan's screen doesn't say that it's already in place. Should accepting a plan that changes nothing keep the earlier undo?
2. **A Greek or Cyrillic name of 13 letters or more is broken in two on the proof,** with no hyphen, though it takes under half the column. "Κωνσταντινίδης" is set as "Κωνσταντινίδ" and "ης", and "Александровны" as "Александровн" and "ы". NOTES.md only warns of short lines. Should these alphabets get real widths?
3. **A cut can print a stray period or an unclosed quotation, and the editor can't mend it.** "Funeral [at 2 p.m]. on Friday." gives "Funeral. on Friday.", and "She said “Sleep well, [Nan”]. Amen." gives "She said “Sleep well. Amen." A sender only sees that if they preview the cut. Should the form warn them?
4. **Only the editor who loaded a sample can remove it.** Once they're disabled, an admin is told that other people have sent notices for it, and it stays in the list. Should any editor be able to remove a sample's invented notices?

### Tried, and found right
- **Plans and undoing, on the built server.** 250 drawn pages matched a separate search of every layout, for ties, the least depth and the notices to leave out. Each of the 177 that fitted was accepted, and then got three undos and a reader's at once. Just one worked, and the desk was as before.
- **Strangers, races and restarts.** Calls by a visitor, another reader and a demoted editor, and an editor's on an admin's account. A withdrawal against closing, 60 times. An undo after the server was killed.
- **Screens.** A double click, and lost, late and repeated requests, on "Accept this plan". Two plans and then an undo, a revision from two devices, and a draft beside a copy or after its edition closed. In Chromium, typing and undoing around marks, and dragging a notice.
- **Text.** About 50 odd cuts, 30 odd headings from A to Z, and control characters, markup and a 1,500-letter word on the proof and through a mail relay.
- **Size.** With 150 of the longest notices, the plans took 0.3 s, and no screen took 2 s. Closing an edition of 150 sent each letter once.

Not tried: restoring a backup, data from an earlier release, and a real phone or printer.

## 2027-01-09, a second review, at 6a64d9b
This looked where the first didn't, and found three more small bugs. None loses a word or shows anyone's data. The code is the same, so the first review's bugs still stand. Slashes and brackets mean what they did above.

### Bugs, worst first
**1. A sentence that's typed over several lines loses its period to a cut, and can end in a comma.** Verses and lists of relatives are usually typed that way.
- Input: one column of 10 lines, which is 1 over. It has "DAY, Meg", with "Loving wife of Al, / [and a friend to all]. / Funeral on Friday.", and "BELL, Bo", with "Died on Monday. / Funeral on Friday. / At rest." Accept the cuts, and close the edition.
- Right: "Loving wife of Al. / Funeral on Friday.", as when that sentence is typed on one line. NOTES.md says that a sentence keeps its closing mark as long as it keeps a word, and that no comma is left to end a paragraph. README.md does say that tidying stays within a paragraph, but doesn't give this among its limits.
- Seen: "Loving wife of Al, / Funeral on Friday.", on the final proof and in the sender's email.
- Likewise "We think of you in silence, / We often speak your name, / [All we have are memories, / And your picture in a frame]." ends at "your name,". And "Funeral on Friday, [at / noon]. / All welcome." gives "Funeral on Friday / All welcome." The sender's preview shows both.

**2. The printed proof has no rules between its notices.**
- Input: put four Deaths in one column, and print the proof from Chromium with its default settings. This was seen in a PDF.
- Right: a short rule between each notice and the next, as on the screen. NOTES.md gives that rule a line of the column, and SPEC.md has thin rules carry the design.
- Seen: each of those lines is blank, though the other rules are printed. They only appear if backgrounds are printed, which also tints the paper around the sheet.

**3. A period with a kiss or an emoji straight after it doesn't end its sentence.**
- Input: "Sleep well, [dear Nan.❤️] Funeral on Friday."
- Right: "Sleep well. Funeral on Friday.", as when there's a space before the heart. README.md takes every period to end a sentence unless it looks like an abbreviation's.
- Seen, in the preview: "Sleep well, Funeral on Friday."
- Likewise "Sleep well, Nan.x [No flowers]. All welcome." gives "Sleep well, Nan.x. All welcome.", with the period of the sentence that has gone.

### For the owner to decide
1. **The editor never learns that a letter wasn't sent.** The relay refused a sender's address with a 550, and the letter about leaving their notice out was given up. The notice's sheet still said "Its sender was told", and only the server's log said otherwise. That family would expect the notice to be printed, unless they signed in to look. Should the desk show a letter that failed?
2. **Closing the wrong edition shuts that day for good.** An empty edition's proof says "Every column fits, and every notice has been reviewed", and the question before closing names no day. Afterward it can't be removed or reopened, and another for that day is refused. Should closing name the day, or warn of an empty page?
3. **A closed sample's text looks just like a real final one,** as NOTES.md says. Only the file's name marks its invented deaths, and that's gone once it's pasted, which is why drafts were given a first line. Should a sample have one too?

### Tried, and found right
- **Data from earlier releases.** The servers of efc6af2, 9c3583b and 46fc661 each saved a closed and an open edition with cuts, and a sample, and were killed. On today's, both proofs had the same lines, a new phone number kept the cuts, and planning, undoing and closing worked. A draft from 9c3583b isn't put back in the form, but its text is shown to copy.
- **Mail.** 100 letters went to a relay that refused one address, deferred one and was slow for one, and the server was killed partway. Every address but the refused one got its 20 letters, with no extra copy.
- **Accounts.** Invitations and their links, an editor inviting or deleting above their rank, and joining with an address that's invited or taken. A second reader at the same browser saw nothing of the first's draft, and a session that ended during writing lost nothing.
- **Screens, in Chromium.** Marking by touch at a phone's width, the keys at both ends of a notice, ten edits beside marks, and about 30 more odd cuts. Double clicks on placing, "Keep whole", roles, disabling and loading a sample. A reason typed for one notice and then another opened, dark mode, and the farthest time zones.
- **Size.** A page of 330 notices was planned and closed from its screens. With three years of editions and 3,120 notices from one sender, their list took 2 s to draw, and the server 0.1 s to start.

Not tried: restoring a backup, since `stet deploy docker` couldn't write out/backup on this machine, and a real phone or printer.

# Notices Cut to Fit

Readers send family notices to a weekly paper, and mark which passages could go and in what order. The editor arranges them in fixed columns, sees how far each column runs over, accepts the smallest cuts that fit, and closes the edition. Or they fit the whole page at once, and can undo that. Each sender is emailed what's printed. NOTES.md has the rules.

    ADMIN_EMAIL=you@example.com ADMIN_PASSWORD=a-long-password stet run --watch

Open http://127.0.0.1:8081 and sign in with those. Under **Editions**, press **Load a sample edition** and then **Fit the page** or **Approve and lay out all**, or open a real edition. Readers join by themselves, with a code that `stet run` prints in place of mailing it. Under **People**, an admin makes someone an editor. Admins can demote or disable each other.

It needs Node 22.15 or later. `stet test --scripts` runs the tests, and `stet prove` the proofs.

## Fitting the page
**Fit the page**, on an open edition's desk, chooses column breaks and cuts together, so that the fewest words are lost. Click a notice there or on the desk to mark it **Keep whole**. A plan draws each notice in full, with its cuts struck through, so the figure beside it says how many lines it would really take.

Once a plan has been accepted, **Undo the plan** on the desk puts the page back as it was just before. A notice that has since been revised or marked **Keep whole** returns to its place with all its words.

"A to Z" compares headings word by word, and only spaces part words. So SMITH-JONES is one word, which comes after SMITHERS.
- Symbols and emoji are ignored, as punctuation is, and that includes `&`. A heading with nothing else comes first.
- Digits come before letters, and are compared one at a time, so "100" comes before "25".
- Ł, Ø and Đ count as L, O and D, and Æ, Œ and ß as AE, OE and ss.
- Any other letter comes after Z, in Unicode's order. So Þ comes before Greek, Cyrillic and then Chinese.

## Punctuation after a cut
When a sender marks passages by their words, each cut tidies the `. ! ? , ; : …` and dashes around it, as NOTES.md says. Quotation marks and brackets belong to the words that they touch, so cutting half of a quotation can leave the other half's mark.

The text can't always show whether a period ends a sentence. **Every period is taken to end one, unless it's inside a passage and looks like an abbreviation's:** it follows a single letter or St, Dr, Mr, Mrs, Ms or Rev, or comes before a small letter or a digit. So "at St. Mary's" and "at 2 p.m. on Friday" are cut whole. That has limits, which a sender sees in the preview, and can get around by clicking the punctuation:
- An abbreviation that ends a passage leaves its period. Cutting "at 2 p.m" from "Tea at 2 p.m. on Friday." gives "Tea. on Friday."
- So does one that the rule doesn't know. Cutting "to Sgt. Day" from "Thanks to Sgt. Day and all." gives "Thanks. and all."
- A sentence that ends inside a passage loses its period if that looks like an abbreviation's. Cutting "in High St. Do" from "Tea in High St. Do come early." gives "Tea come early."

An exclamation or question mark always ends a sentence, unless a closing quotation mark or bracket and then a small letter follow it, as in "We said “Sleep well!” to her."

## Closed editions
Closing saves the proof's lines, dividers and order, and a private clipping of each notice for its sender. Those are what's shown from then on, whatever a later release does about punctuation, widths or line breaks.

**An edition that closed before proofs were saved is saved as the server starts,** by that release's rules. So that it reads as it did rests on those rules being the ones that it closed with, the first time that its data is opened. That includes an old backup, whenever it's restored. Three checks hold them still:
- share/as_printed.tests has fingerprints of 18,000 drawn notices after each cut, and of the characters' widths.
- It's proved that no title is added to the six above.
- src/closing.tests fixes a sample page's order and dividers.

Any other change that shows only in a notice which wasn't drawn would get past them. Once an edition has been saved, it no longer depends on them.

## What's proved
The proofs take the word of Stet's store and libraries, and say nothing of a call that panics.

**For every mutation,** including any that's added later. These are about changes, so they don't vouch for rows that an earlier release saved.
- Only its sender can write, reword or withdraw a notice, and its contact details are deleted with it.
- Only an editor can approve, place, cut or leave out a notice, or change an edition.
- Only an editor can mark a notice "Keep whole" or lift the mark. A new notice has none, and rewording doesn't change it.
- Only an editor can save or use up the page from before a plan, and none is kept for an edition that's closed or removed.
- A reader can't send a notice to a sample.
- No notice is left without its edition, so an edition isn't removed while it has someone else's. A new release also tests the saved rows for that as it starts.
- A new or reworded notice has no cuts, and awaits review. Rewording raises its version's number, which never goes down.
- No cuts are made unless they leave fewer lines than any smaller number of cuts would.
- An edition closes only when every column fits, and each of its notices is left out, or approved and on the page. Where lines break and how a column's are added up, on which this and the last rest, are only tested.
- After closing, an edition's saved notices, contact details and layout don't change, and it gets no new notices.
- Closing saves the proof and each notice's lines just as they're set at that moment, and those are never changed or removed.

**The proof that the server sends.** What the page draws from it, and the text that's downloaded, are only tested.
- In a draft, and in what's saved at closing, each column has just the edition's notices that are placed in it, once each, with their own section, heading and cuts. So none that's waiting or left out is there. Just those that aren't approved are flagged. Their order and their dividers are only tested.
- Once a proof has been saved, that's what is sent, and a sender is sent their saved lines.
- A draft lists no obstacle to closing exactly when the edition is ready, as above. It then has every approved notice, and no others.
- It's the same, and so is a refusal, whatever anyone's saved contact details are. A phone number that a sender types in the notice itself is printed.

**A notice's words**
- Its lines on the proof hold its sender's words, in order, less the first so many of the passages that they offered. Any punctuation there is the sender's own, in its order.
- Splitting a text and joining it up again gives back its words as they were typed, with one space between them and a line to each paragraph. A word is only ever parted from its punctuation. That Stet's library finds the words by their white space is only tested.
- Unless a passage that has gone was marked by its words, a notice loses just what its cut passages hold. That covers every notice that was sent before punctuation was tidied.
- Otherwise a mark only goes if it's in a cut passage, or next to one in the same paragraph with no word between. One in a passage whose punctuation was clicked goes no sooner than that passage, and does go with it, unless the notice is tidied by the first rules (`by_words`). Which of the marks at a cut stay is only tested, and so is telling a word from a mark.

**Cuts and decisions**
- A proposal has only cuts that save a line. It only cuts more if the column runs over, and otherwise only puts words back.
- Of the choices that it's given, the search picks ones that fit and lose the fewest words, and finds none only if none fit. That it's given all of them, and counting their words, are only tested.
- A proposal never cuts a notice that's kept whole. Such a notice is set with all its words, given that it has no cuts, which is checked whenever one is saved. Marking a notice restores its words, and lifting the mark cuts nothing. Neither moves or approves it.
- Placing a notice, taking it off, leaving it out, approving a revision, choosing cuts and marking only succeed for the version that the editor names, and if it's still waiting, on the page or left out as they saw it. They change no other notice. That a proposal or a first layout is refused once it's out of date is only tested, and so is that the page names the version that it shows.

**A plan for the whole page**
- A plan is only accepted if the one that the editor sends is a plan for the edition as it then stands. It has each notice that isn't left out, once, at its present version, and no revision on the page is unapproved. Each notice then gets the column, position and cuts that it showed, and no other notice changes. That the page draws the plan that it sends is only tested.
- Its cuts are permitted ones, and none is of a notice that's kept whole. Every column fits, and no other breaks and permitted cuts for that order lose fewer words. An order is only said not to fit if no breaks and cuts would.
- Those rest on a notice's lines and lost words, and counting them is only tested. So is that the desk adds up a column as the plan did, and so are the two orders, the ties, the least depth and the notices to leave out.

**Undoing a plan**
- Undoing straight after accepting succeeds, and leaves every notice just as it was. That's given that each notice on the page was in one of its columns, and that its cuts save a line as type is now set. That placing and resizing keep notices within the columns is only tested.
- An undo only succeeds if it names the plan that's saved as the latest, and there's then none to undo. That each accepted plan gets a new id is only tested, and so is that the desk names the one that it was showing.
- Each notice then stands as NOTES.md says, and none is in a column that the page lacks. No revised or marked notice is cut, and no revision is approved by it. No words, marks or sizes change, and nor does another edition's notice or undo.
- An editor's undo of an open edition's latest plan is only refused for a dropped column. That a refusal saves nothing rests on the store, and is tested. What a refusal says, and that nobody is mailed, are only tested.

**Privacy**
- Notices, contact details and clippings can only be opened for their sender, in an editor's call, by the server's own rules and indexes, or to save a closed edition. A saved proof has no sender, and nor has the page from before a plan. The compiler checks that no query has another way in.
- A reader's choice of editions has no sample. That it has the real ones, and that a sample is refused in the same words as an edition that doesn't exist, are only tested.
- A reader's list has only their own notices. Asking for any one notice gets the same reply or refusal whether or not someone else's exists, and whatever it says or has become.
- A sender's own notice is sent to them the same whether or not it's marked "Keep whole". That the proof, the text and their mail say nothing of the mark is only tested.

## What's only checked or tested
- The server checks every change, and refuses one that alters someone else's contact details, or a reader's that sets someone else's name.
- That the screens and the text show a closed edition's saved lines is tested on data that other rules have set, and so is saving an earlier edition at the start. A section's name and a divider's height aren't saved, and a test fixes each of them.
- A draft's marks, in its text and on the sheet, are tested after drawn revisions and decisions. That the sheet's mark moves no line is measured in Chromium, on screen and for print.
- The routes are tried for whether a reader can tell that another's notice exists, what it says, where it is, or how it's cut. The last two are tried after closing as well, with the routes that still work then. Setting a password from a mailed link isn't tried, and nor is laying out a page that has notices. How long a reply takes isn't compared.
- The proposal is compared with every permitted choice of cuts, in drawn columns of up to four notices. Those have cuts already accepted, and some have room to put words back.
- A plan's ties, the least depth and the notices to leave out are compared with every way of fitting drawn pages of up to six or seven notices. test/largest.py fails if the plans for 150 of the longest notices, on the largest page, take two seconds. It undoes a plan for those too.
- A search sends generated requests, and fails if one breaks a rule. It only closes an edition by chance, and it can't set a password from a mailed link.
- So src/drawn_weeks.tests takes an edition through generated requests, some from screens that are out of date, and fails unless it ends closed. It checks that none breaks a rule, that a refusal changes nothing, that closing works just when the page is ready, and that each undo matches a plain model. It then sends each kind of request again, and all have to be refused.
- Which punctuation a cut leaves is tested, on drawn notices, clicks and orders. So is that the form sends what its preview showed.
- That marks stay on their own words while the text is edited is tested on drawn edits. So is that a draft keeps every field through reloads.
- Screens that are out of date, races, restarts, lost replies and the mail are tested. A letter that the relay has begun to take can't be called back, so it could still arrive after a newer one.
- Lines are broken by the letter widths of Times, and one test compares those with Chromium's. A device with no font like Times shows the same lines at a slightly different width.

## Where things are
- share/ is the typesetting and fitting, which the server and the page both run. Read words, wording, punctuation, typeset, columns, trims and proposal, in that order. For a whole page, go on to ordering, layouts, shortfall and plan.
- src/ is the server. state.stet and rules.stet have the data and its rules, access.stet says who sees what, and privacy.stet proves some of that. A reader calls notices.stet, and an editor calls editions, desk, cuts, fitting, undoing and closing. earlier_page.stet has the page that accepting a plan saves, and printed.stet sets the one that closing saves.
- site/ is the page, which starts in site/src/app.stet.

The page uses Stet's look, extra/sortable, extra/data_table, dialogs, tabs and icons. We left extra/diff_view, because a cut has to be shown inside the column's own lines, which it would reflow. We left widgets/tabs for the buttons that preview each cut, since they change one figure and have no panels, and widgets/toasts, since each result shows where it happens.

## Putting it online
Stet's pages are experimental, and `stet doc KNOWN.pages` lists their known bugs.

For a hosting service, run `stet release --verify --target x86_64-linux-gnu` and then `stet deploy docker`, which adds a Dockerfile and out/backup. Ship everything in out/, and give it these settings. `stet doc DEPLOY BACKUPS` has the rest.
- HOST=0.0.0.0 serves other machines, and PORT is 8080 by default. HOSTS lists the names that people call it by, separated by commas, such as notes.example.com or a router's nas.lan or nas.fritz.box. The server refuses any other, apart from an address or a local name such as localhost.
- STET_BEHIND_PROXY=https says that a proxy in front of it handles TLS. With no proxy, as on a local network, set it to `none`. Passwords and cookies then travel unencrypted.
- DATA is the folder that it saves in, which has to be on a disk that lasts. After the first start, set DATA_THERE=1, so that it won't start empty if that disk is missing. Back it up with `out/backup --from FOLDER --to NEW_FOLDER`, and never with cp.
- ADMIN_EMAIL and ADMIN_PASSWORD add an admin. Use an address that's yours, since its mail can reset the password. If no admin can sign in, a new address adds another.
- SMTP is the mail relay's HOST:PORT, and SMTP_LOGIN is user:password@HOST if it needs a login. MAIL_FROM is the sender's address, and SITE_URL is where a mail's links lead. Without them, nobody can join, and no sender is mailed.

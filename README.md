# Notices Cut to Fit

Readers send family notices to a weekly paper, and mark which passages could go and in what order. The editor arranges them in fixed columns, sees how far each column runs over, accepts the smallest cuts that fit, and closes the edition. Or they fit the whole page at once, and can undo that. Each sender is emailed what's printed. NOTES.md has the rules.

    ADMIN_EMAIL=you@example.com ADMIN_PASSWORD=a-long-password stet run --watch

Open http://127.0.0.1:8081 and sign in with those. Under **Editions**, press **Load a sample edition** and then **Fit the page** or **Approve and lay out all**, or open a real edition. Readers join by themselves, with a code that `stet run` prints in place of mailing it. Under **People**, an admin makes someone an editor. Admins can demote or disable each other.

It needs Node 22.15 or later. `stet test --scripts` runs the tests, and `stet prove` the proofs.

## Fitting the page
**Fit the page**, on an open edition's desk, chooses column breaks and cuts together, so that the fewest words are lost. Click a notice there or on the desk to mark it **Keep whole**. A plan draws each notice in full, with its cuts struck through, so the figure beside it says how many lines it would really take.

Once a plan has been accepted, **Undo the plan** on the desk puts the page back as it was just before. Accepting a plan that's already in place doesn't count. A notice that has since been revised or marked **Keep whole** returns to its place with all its words.

"A to Z" compares headings word by word, and only spaces part words. So SMITH-JONES is one word, which comes after SMITHERS.
- Symbols and emoji are ignored, as punctuation is, and that includes `&`. A heading with nothing else comes first.
- Digits come before letters, and are compared one at a time, so "100" comes before "25".
- Ł, Ø and Đ count as L, O and D, and Æ, Œ and ß as AE, OE and ss.
- Any other letter comes after Z, in Unicode's order. So Þ comes before Greek, Cyrillic and then Chinese.

## Punctuation after a cut
When a sender marks passages by their words, each cut tidies the `. ! ? , ; : …` and dashes around it, as NOTES.md says. Quotation marks and brackets belong to the words that they touch, so cutting half of a quotation can leave the other half's mark.

The text can't always show whether a period ends a sentence. **Every period is taken to end one, unless it's inside a passage and looks like an abbreviation's:** it follows a single letter or St, Dr, Mr, Mrs, Ms or Rev, or comes before a small letter or a digit. So "at St. Mary's" and "at 2 p.m. on Friday" are cut whole. That has limits, which a sender sees in the preview, and can get around by clicking the punctuation:
- An abbreviation that ends a passage leaves its period. Cutting "at 2 p.m" from "Tea at 2 p.m. on Friday." gives "Tea. on Friday."
- So does one that the rule doesn't know. Cutting "to Sgt. Day" from "Thanks to Sgt. Day and all." gives "Thanks. and all."
- A sentence that ends inside a passage loses its period if that looks like an abbreviation's. Cutting "in High St. Do" from "Tea in High St. Do come early." gives "Tea come early."

An exclamation or question mark always ends a sentence, unless a closing quotation mark or bracket and then a small letter follow it, as in "We said “Sleep well!” to her."

**A sentence carries on past a line that ends in a comma, semicolon or colon, or that ends with no mark before a small letter.** Quotation marks and brackets at the break are looked past. Such a sentence is tidied as if it were on one line, and keeps its line breaks. This has limits too, which the preview shows. A slash here begins a new line:
- No mark before a capital or a digit ends the sentence. Cutting "Al and Bo" from "Loving wife of / Al and Bo." gives "Loving wife of", with no period.
- So does a dash, "…" or an abbreviation's period. Cutting "and a friend" from "Loving wife – / and a friend." gives "Loving wife –".
- A comma joins lines that were meant to be apart. Cutting "Funeral on Friday" from "Love from Ann, / Funeral on Friday." gives "Love from Ann."
- The later of two marks stays, even in a list. Cutting "Ann" from "Gran to: / Ann, / Bo." gives "Gran to, / Bo."

## Widths
Lines are broken by the widths of Times. It has those for ASCII, the accented letters of Western and Central Europe, Romanian, Vietnamese, modern Greek, and the Cyrillic of Russian, Ukrainian, Belarusian, Bulgarian, Serbian and Macedonian. It also has `‘ ’ “ ” – — … · † £ € ½`. An accent that's a character of its own takes no room.

**Anything else gets an emoji's room,** which is 1¼ ems, so it sets in short lines, and a word of 13 such letters is split. That includes:
- Emoji, with that room for each character that one is made of, and invisible characters.
- Other scripts, such as Arabic, Hebrew, Hindi, Thai and Chinese.
- Ancient Greek's accented letters, the extra Cyrillic letters of languages such as Kazakh, and rarer Latin ones, such as ǎ, ẁ and ə.
- Other marks and signs, such as `« » „ ¡ ¿ ° № •`.

## Closed editions
Closing saves the proof's lines, dividers and order, and a private clipping of each notice for its sender. Those are what's shown from then on, whatever a later release does about punctuation, widths or line breaks.

**An edition that closed before proofs were saved is saved as the server starts,** in the widths that those releases had. So that it reads as it did rests on those widths and the other rules being the ones that it closed with, the first time that its data is opened. That includes an old backup, whenever it's restored. Three checks hold them still:
- share/as_printed.tests has fingerprints of 24,000 drawn notices after each cut, and of those first widths.
- It's proved that no title is added to the six above.
- src/closing.tests fixes a sample page's order and dividers.

Any other change that shows only in a notice which wasn't drawn would get past them. Once an edition has been saved, it no longer depends on them.

## What's proved
The proofs take the word of Stet's store and libraries, and say nothing of a call that panics. They stop at the same places throughout, and these are only tested:
- **Screens, the downloaded text and mail.** That includes turning a sender's clicks into passages, and sending back the version or plan that was on the screen.
- **Counting.** "Fits", "saves a line" and "fewest words" go by the program's own count of lines, dividers and words. So a wrong count can cut the wrong notice.
- **That a proper request works.** Except for an undo, the proofs would allow the server to refuse it.
- **Who is an editor,** since it isn't proved that only an admin can give that role.

**Every change to the data,** including any kind that's added later. These don't vouch for what an earlier release saved.
- Only its sender can write, reword or withdraw a notice, and its contact details are deleted with it.
- Only an editor can approve, place, cut or leave out a notice, or change an edition.
- Only an editor can mark a notice "Keep whole" or lift the mark. A new notice has none, and rewording doesn't change it.
- Only an editor can save or use up an edition's undo, and a closed or removed edition has none.
- A reader can't send a notice to a sample.
- No notice is left without its edition, so an edition isn't removed while it has someone else's. A new release also checks the saved data for that as it starts.
- A new or reworded notice has no cuts, and awaits review. Rewording raises its version's number, which never goes down.
- No cuts are made unless they leave fewer lines than any smaller number of cuts would.
- An edition closes only when every column fits, and each of its notices is left out, or approved and on the page.
- After closing, an edition's notices, contact details and layout don't change, and it gets no new notices.
- Closing saves the proof and each notice's lines just as they're set at that moment, and those are never changed or removed. An edition that had already closed with no proof is saved in the first widths.

**The page proof**
- In a draft and at closing, each column has just the notices that are placed in it, once each, with their own section, heading and cuts. Just those that aren't approved are flagged. Their order is only tested.
- Once a proof has been saved, that's the one that editors get, and each sender gets their saved lines.
- A draft lists no obstacle to closing exactly when every column fits and every notice has been reviewed. It then has every approved notice, and no others.
- Saved contact details make no difference to the proof. A phone number that a sender types in the notice itself is printed.

**A notice's words**
- The proof has its sender's words, in order, less the first so many of the passages that they offered. Any punctuation there is the sender's own, in its order. Telling a word from punctuation is only tested.
- An uncut notice reads as it was typed, less extra spaces and blank lines. A cut never takes half a word. Finding the spaces between words is only tested.
- Cuts take just what their passages hold, unless one of those was marked by clicking only words. That covers every notice that was sent before punctuation was tidied.
- Tidying only takes punctuation that's in a cut passage, or next to one in the same paragraph, or across a line that its sentence carries on past. No word changes paragraph. Which punctuation stays, which line it ends up on, and where a sentence carries on are only tested.
- If a sender clicked a passage's punctuation, that goes no sooner than the passage. It does go then, except in notices from the first release that tidied.

**Cuts and decisions**
- A column's proposal has only cuts that save a line. It only cuts more if the column runs over, and otherwise only puts words back.
- That a proposal fits with the fewest words lost is only tested. The search inside it is proved to find such cuts if there are any, but not the code that feeds it or uses its answer.
- A proposal never cuts a notice that's kept whole, and such a notice is set with all its words. That it has no cuts is checked whenever it's saved.
- Marking a notice "Keep whole" restores its words, and lifting the mark cuts nothing. Neither moves or approves it.
- A decision on one notice changes no other. It's refused if that notice has been revised since the editor saw it, or is no longer waiting, on the page or left out as it was then.
- That an out-of-date proposal or first layout is refused is only tested.

**A plan for the whole page**
- An accepted plan is for the edition as it then stands. It has each notice that isn't left out, once, at its present version, and no revision on the page is unapproved.
- Each notice gets the column, position and cuts that the plan gave it, and no other notice changes.
- Its cuts are permitted ones, and none is of a notice that's kept whole. Every column fits, and no other breaks and permitted cuts for that order lose fewer words.
- The search finds a plan whenever the notices can fit. That "Fit the page" shows that search's answer is only tested. So are the two orders, the ties, the least depth, the notices to leave out, and that the desk adds up a column as the plan did.

**Undoing a plan**
- Undoing straight after accepting a plan that wasn't in place works, and leaves every notice just as it was. That assumes that the page's cuts still save a line, and that its notices were in columns that it has. That placing and resizing keep them there is only tested.
- An acceptance that leaves every notice just as it's saved leaves the undo alone. That the same plan is found a second time, and that a plan counts as in place just when it would change no column, order, cuts or approval, are only tested.
- Accepting a plan that isn't in place saves the page as it was, and a later undo restores that page as NOTES.md says. That nothing alters the saved page in between is only tested.
- An undo cuts no notice that has since been revised or marked "Keep whole", approves no revision, and uses no dropped column. It changes no words, marks or sizes, and no other edition's notices or undo.
- Only the latest plan can be undone, and only once. That each accepted plan gets an id of its own is only tested.
- An editor's undo of an open edition's latest plan is only refused for a dropped column. What a refusal says, that it saves nothing, and that nobody is mailed are only tested.

**Privacy**
- Only its sender and the editors can read a notice, its contact details or its printed lines. Only editors can read a saved proof, or the page from before a plan. The compiler checks that the only other ways in are the server's own rules and indexes, and saving a closed edition.
- A reader's choice of editions has no sample. That a sample is refused in the same words as an edition that doesn't exist is only tested.
- A reader's list has only their own notices. Asking for one notice gets the same answer whether or not someone else's exists, and whatever that says or has become.
- A sender who opens their notice gets the same answer whether or not it's marked "Keep whole", though they can see that its cuts have gone. That their list and the proof say nothing of the mark is only tested.

## What's only checked or tested
- The server checks every change, and refuses one that alters someone else's contact details, a reader's that sets someone else's name, one that saves a new or revised notice which could be printed as a blank, or one that leaves a notice out with an earlier letter's result still on record.
- That the screens and the text show a closed edition's saved lines is tested on data that other rules have set, and so is saving an earlier edition at the start. A section's name and a divider's height aren't saved, and a test fixes each of them.
- A draft's marks, in its text and on the sheet, are tested after drawn revisions and decisions. That the sheet's mark moves no line is measured in Chromium, on screen and for print.
- The routes are tried for whether a reader can tell that another's notice exists, what it says, where it is, or how it's cut. The last two are tried after closing as well, with the routes that still work then. Setting a password from a mailed link isn't tried, and nor is laying out a page that has notices. How long a reply takes isn't compared.
- The proposal is compared with every permitted choice of cuts, in drawn columns of up to four notices. Those have cuts already accepted, and some have room to put words back.
- A plan's ties, the least depth and the notices to leave out are compared with every way of fitting drawn pages of up to six or seven notices. test/largest.py fails if the plans for 150 of the longest notices, on the largest page, take two seconds. It undoes a plan for those too.
- A search sends generated requests, and fails if one breaks a rule. It only closes an edition by chance, and it can't set a password from a mailed link.
- So src/drawn_weeks.tests takes an edition through generated requests, some from screens that are out of date, and fails unless it ends closed. It checks that none breaks a rule, that a refusal changes nothing, that closing works just when the page is ready, that the undo is replaced just when a plan changes the page, and that each undo matches a plain model. It then sends each kind of request again, and all have to be refused.
- The words that a cut loses are counted in drawn passages of words, dashes and other marks. Headings and texts of drawn invisible characters have to be refused.
- Which punctuation a cut leaves is tested, on drawn notices, clicks and orders. So is that a sentence of several lines reads as it would on one, and that the form sends what its preview showed.
- That marks stay on their own words while the text is edited is tested on drawn edits. So is that a draft keeps every field through reloads.
- What the desk says of a letter about leaving out is tested with a relay that works, refuses, is down or stalls, in drawn orders. "Told" means that the relay took the letter, so a later bounce isn't shown.
- Screens that are out of date, races, restarts, lost replies and the mail are tested. A letter that the relay has begun to take can't be called back, so it could still arrive after a newer one.
- The widths of a Latin line and of each Romanian, Greek and Cyrillic letter are compared with Chromium's, but not in bold. Vietnamese letters are only tested to be as wide as they are without accents, and the widths of ơ and ư haven't been measured, since our font lacks them. A device with no font like Times shows the same lines at a slightly different width.

## Where things are
- share/ is the typesetting and fitting, which the server and the page both run. Read words, wording, punctuation, typeset, columns, trims and proposal, in that order. For a whole page, go on to ordering, layouts, shortfall and plan.
- src/ is the server. state.stet and rules.stet have the data and its rules, access.stet says who sees what, and privacy.stet proves some of that. A reader calls notices.stet, and an editor calls editions, desk, cuts, fitting, undoing and closing. earlier_page.stet has the page that accepting a plan saves, and printed.stet sets the one that closing saves.
- site/ is the page, which starts in site/src/app.stet.

The page uses Stet's look, extra/sortable, extra/data_table, dialogs, tabs and icons. We left extra/diff_view, because a cut has to be shown inside the column's own lines, which it would reflow. We left widgets/tabs for the buttons that preview each cut, since they change one figure and have no panels, and widgets/toasts, since each result shows where it happens.

## Putting it online
Stet's pages are experimental, and `stet doc KNOWN.pages` lists their known bugs.

For a hosting service, run `stet release --verify --target x86_64-linux-gnu` and then `stet deploy docker`, which adds a Dockerfile and out/backup. Ship everything in out/, and give it these settings. `stet doc DEPLOY BACKUPS` has the rest.
- HOST=0.0.0.0 serves other machines, and PORT is 8080 by default. HOSTS lists the names that people call it by, separated by commas, such as notes.example.com or a router's nas.lan or nas.fritz.box. The server refuses any other, apart from an address or a local name such as localhost.
- STET_BEHIND_PROXY=https says that a proxy in front of it handles TLS. With no proxy, as on a local network, set it to `none`. Passwords and cookies then travel unencrypted.
- DATA is the folder that it saves in, which has to be on a disk that lasts. After the first start, set DATA_THERE=1, so that it won't start empty if that disk is missing. Back it up with `out/backup --from FOLDER --to NEW_FOLDER`, and never with cp.
- ADMIN_EMAIL and ADMIN_PASSWORD add an admin. Use an address that's yours, since its mail can reset the password. If no admin can sign in, a new address adds another.
- SMTP is the mail relay's HOST:PORT, and SMTP_LOGIN is user:password@HOST if it needs a login. MAIL_FROM is the sender's address, and SITE_URL is where a mail's links lead. Without them, nobody can join, and no sender is mailed.

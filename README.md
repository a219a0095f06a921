# Notices Cut to Fit

This is a web app for a weekly paper's page of family notices. Readers write their notices and mark which passages could go, in the order that they should go. The editor can then fit the page without phoning anyone, because the app proposes the smallest of those cuts that really save a line. When the edition closes, each sender is emailed what's printed.

SPEC.md is the owner's brief, and NOTES.md has the rules in full.

## From starting the server to a closed edition
You need Stet, and Node 22.15 or later. Start the server in this folder, which makes you its admin:

    ADMIN_EMAIL=you@example.com ADMIN_PASSWORD=a-long-password stet run --watch

**Open an edition.** Go to http://127.0.0.1:8081 and sign in with that address and password. Under **Editions**, choose a day next week, with 1 column of 10 lines, and press **Open the edition**. You're now at that edition's desk.

**Send a notice, as a reader.**
1. Go to the same address in a private window, press **Create an account**, and join with any other email address. The server prints the code in your terminal, in place of mailing it.
2. Press **Write a notice**. Choose "A death", give it the heading "DAY, Meg", and type this as the notice:

       Peacefully, at home, on Monday.
       Loving wife of Al.
       Mother of Ann and Bo.
       Gran to Cy and Di, much missed by all who knew her.
       Funeral on Friday at noon.
       No flowers, please.
       All welcome.

3. In the words that appear below it, click "much" and then "her". That offers the passage, and the form says that cutting it saves 1 line.
4. Press **Send to the editor**.

**Fit the page and close it, as the editor.**
1. Back at the desk, press **Fit the page**. The notice is a line too long for the column, so the plan strikes that passage through and says that 7 words are lost.
2. Press **Accept this plan**, and then **Read the proof and close**.
3. Press **Close the edition**, and then **Close it**. The reader's email appears in your terminal.
4. Press **Download the text**, which gives this file for the paper's page software:

       [Column 1]

       DEATHS

       DAY, Meg
       Peacefully, at home, on Monday.
       Loving wife of Al.
       Mother of Ann and Bo.
       Gran to Cy and Di.
       Funeral on Friday at noon.
       No flowers, please.
       All welcome.

To practice on a full page, press **Load a sample edition** under **Editions**. At the desk you can drag notices between columns, accept the cuts that are proposed for one column, or press **Undo the plan**. Click a notice to cut it by hand, mark it **Keep whole** or leave it out. Under **People**, an admin makes someone an editor.

## Limits
- The rules between notices are only printed if backgrounds are, so turn those on in the browser's print dialog.
- A closed edition holds its day for good, even if it's empty. It can't be reopened or removed, and no other can be opened for that day.
- Only the editor who loaded a sample can remove it.
- Control characters are accepted, and so is a name or a reason of only invisible ones, unless they're all spaces or zero-width spaces and joiners.
- The app knows the widths of the usual Latin, Greek and Cyrillic letters in Times. Other scripts, and rarer letters and signs, set in short lines. NOTES.md lists them.

A cut tidies the punctuation around it, but the text can't always show where a sentence ends. A sender sees each result in the preview, and can choose just what goes by clicking the punctuation itself. In these examples the passage in brackets is cut, and a slash begins a new line.

| Limit | Typed | After the cut |
|-|-|-|
| "…" doesn't end a sentence, though three periods do. | We miss you, [dear Nan…] Funeral on Friday. | We miss you, Funeral on Friday. |
| Nor does a period with a kiss or an emoji straight after it. | Sleep well, [dear Nan.❤️] Funeral on Friday. | Sleep well, Funeral on Friday. |
| An abbreviation that ends a passage leaves its period. | Tea [at 2 p.m]. on Friday. | Tea. on Friday. |
| So does one that the app doesn't know. | Thanks [to Sgt. Day] and all. | Thanks. and all. |
| A sentence's period can be taken for an abbreviation's. | Tea [in High St. Do] come early. | Tea come early. |
| A line with no mark ends its sentence before a capital or a digit. | Loving wife of / [Al and Bo]. | Loving wife of |
| So does one that ends in a dash, "…" or an abbreviation. | Loving wife – / [and a friend]. | Loving wife – |
| A comma joins lines that were meant to be apart. | Love from Ann, / [Funeral on Friday]. | Love from Ann. |
| The later of two marks stays, even in a list. | Gran to: / [Ann], / Bo. | Gran to, / Bo. |
| Cutting half of a quotation can leave the other half's mark. | She said “Sleep well, [Nan”]. Amen. | She said “Sleep well. Amen. |

## What's proved
`stet prove` proves these for every input. It takes the word of Stet's store and libraries, and says nothing of a call that panics, or of data that an older release saved.

**A notice's words**
- The proof has each sender's words, in order, less the first so many of the passages that they offered. A cut never takes half a word, and an uncut notice reads as it was typed, less extra spaces and blank lines.
- Any punctuation is the sender's own, in its order. Tidying only takes punctuation that's in or beside a cut, and moves no word to another paragraph. Punctuation that the sender clicked goes no sooner than its passage.
- Only its sender can write, reword or withdraw a notice, and its contact details are deleted with it. A new or reworded notice has no cuts, and awaits review.

**An editor's decisions**
- Only an editor can approve, place, cut, leave out or mark a notice, change an edition, or save or use up an undo.
- A decision on one notice changes no other. It's refused if that notice has since been revised, put on the page, taken off or left out.
- No cut is made unless it saves a line. A notice that's kept whole is set with all its words, and no proposal or plan cuts it.
- A reader can't send a notice to a sample, and isn't offered one. No notice is left without its edition.

**Plans and undoing**
- Once every revision on the page is approved, the search finds a plan whenever the notices can fit. An accepted plan is for the edition as it then stands, and each notice gets the place and the cuts that it gave.
- Every column of that plan fits, and no other breaks and permitted cuts for its order lose fewer words.
- Undoing straight after accepting a plan that wasn't in place leaves every notice as it was. That assumes that the page's cuts still save a line, and that its notices were in columns that it has.
- An undo cuts no notice that has since been revised or marked "Keep whole", approves no revision, and changes no other edition. Only the latest plan can be undone, and only once.

**Closing**
- An edition closes only when every column fits, and each notice is left out, or approved and on the page.
- Each column of the proof has just the notices that were placed in it, with their own headings and cuts.
- Closing saves the proof and each sender's lines just as they're set. After that, those never change, and nor do the edition's notices, contact details or layout.

**Privacy**
- Only its sender and the editors can read a notice, its contact details or its printed lines. Asking for someone else's notice gets the same answer whether or not it exists.
- Saved contact details make no difference to the proof, though a phone number that's typed in the notice itself is printed.
- A sender who opens their notice gets the same answer whether or not it's marked "Keep whole".

## What's only tested
`stet test --scripts` runs the tests, which follow the example above too. The proofs stop short of all of these:
- **Screens, the downloaded text and mail are only tested.** That includes turning clicks into passages, showing the plan that the search found, sending back what was on the screen, and what the desk says of a letter. So are races, restarts, lost replies, and refusing a proposal or a first layout that's out of date.
- **Counting is only tested.** "Fits", "saves a line" and "fewest words" go by the app's own count of lines, dividers and words, so a wrong count could cut the wrong notice. Widths are compared with Chromium's, but not in bold or for Vietnamese, and those of ơ and ư haven't been measured.
- **Tidying's choices are only tested,** on drawn notices and clicks. Those are where words are parted, what counts as one, where a sentence ends, and which mark stays on which line.
- **That a proper request works is only tested,** except for an undo. So is that only an admin can make someone an editor.
- **The order of notices is only tested,** in a column and in a plan. A plan's ties, the least depth and the notices to leave out are compared with every way of fitting small pages.
- **That a column's proposal loses the fewest words is only tested,** against every permitted choice in small columns. The search inside it is proved, but not the code that feeds it or uses its answer.
- **Some of undoing is only tested.** That's when a plan counts as in place, that each gets an id of its own, that the saved page is left alone until it's used, and that a refused undo changes nothing.
- **The other routes are only tested for leaks,** by trying whether a reader can tell anything of another's notice. Setting a password from a link isn't tried, and nor is how long a reply takes.
- **That old notices and editions read as they did is mostly tested,** by fingerprints of 30,000 drawn notices. A change that shows only in a notice which wasn't drawn would get past those.
- **The speed of a plan is only tested,** by test/largest.py on the built server.

The server also checks every change, and refuses one that alters someone else's contact details, lets a reader set someone else's name, saves new words that could be printed as a blank, or leaves a notice out with a previous letter's result still on record.

## Where things are
- share/ has the typesetting and fitting, which the server and the page both run. Start with words, wording, punctuation, typeset, columns and trims. One column is fitted by selections and proposal, and a whole page by ordering, layouts, shortfall and plan.
- src/ is the server. state.stet has the data, rules/ has what every change must follow, and access.stet says who sees what. A reader calls notices.stet, and an editor calls editions, desk, cuts, fitting, undoing and closing. old_data.stet looks after what older releases saved.
- site/ is the page, which starts in site/src/app.stet.

The page uses Stet's look, extra/sortable, extra/data_table, dialogs, tabs and icons. We left extra/diff_view, because a cut has to be shown inside the column's own lines, which it would reflow. We left widgets/tabs for the buttons that preview each cut, since they change one figure and have no panels, and widgets/toasts, since each result shows where it happens.

## Putting it online
Stet's pages are experimental, and `stet doc KNOWN.pages` lists their known bugs.

For a hosting service, run `stet release --verify --target x86_64-linux-gnu` and then `stet deploy docker`, which adds a Dockerfile and out/backup. Ship everything in out/, and give it these settings. `stet doc DEPLOY BACKUPS` has the rest.
- HOST=0.0.0.0 serves other machines, and PORT is 8080 by default. HOSTS lists the names that people call it by, separated by commas, such as notes.example.com or a router's nas.lan or nas.fritz.box. The server refuses any other, apart from an address or a local name such as localhost.
- STET_BEHIND_PROXY=https says that a proxy in front of it handles TLS. With no proxy, as on a local network, set it to `none`. Passwords and cookies then travel unencrypted.
- DATA is the folder that it saves in, which has to be on a disk that lasts. After the first start, set DATA_THERE=1, so that it won't start empty if that disk is missing. Back it up with `out/backup --from FOLDER --to NEW_FOLDER`, and never with cp.
- ADMIN_EMAIL and ADMIN_PASSWORD add an admin. Use an address that's yours, since its mail can reset the password. If no admin can sign in, a new address adds another.
- SMTP is the mail relay's HOST:PORT, and SMTP_LOGIN is user:password@HOST if it needs a login. MAIL_FROM is the sender's address, and SITE_URL is where a mail's links lead. Without them, nobody can join, and no sender is mailed.

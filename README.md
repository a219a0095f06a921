# Notices Cut to Fit

Readers send family notices to a weekly paper, and mark which passages could go and in what order. The editor arranges them in fixed columns, sees how far each column runs over, accepts the smallest cuts that fit, and closes the edition. Each sender is emailed what's printed. NOTES.md has the rules.

    ADMIN_EMAIL=you@example.com ADMIN_PASSWORD=a-long-password stet run --watch

Open http://127.0.0.1:8081 and sign in with those. Under **Editions**, press **Load a sample edition** and then **Approve and lay out all**, or open a real edition. Readers join by themselves, with a code that `stet run` prints in place of mailing it. Under **People**, an admin makes someone an editor. Admins can demote or disable each other.

It needs Node 22.15 or later. `stet test --scripts` runs the tests, and `stet prove` the proofs.

## Punctuation after a cut
When a sender marks passages by their words, each cut tidies the `. ! ? , ; : …` and dashes around it, as NOTES.md says. Quotation marks and brackets belong to the words that they touch, so cutting half of a quotation can leave the other half's mark.

The text can't always show whether a period ends a sentence. **Every period is taken to end one, unless it's inside a passage and looks like an abbreviation's:** it follows a single letter or St, Dr, Mr, Mrs, Ms or Rev, or comes before a small letter or a digit. So "at St. Mary's" and "at 2 p.m. on Friday" are cut whole. That has limits, which a sender sees in the preview, and can get around by clicking the punctuation:
- An abbreviation that ends a passage leaves its period. Cutting "at 2 p.m" from "Tea at 2 p.m. on Friday." gives "Tea. on Friday."
- So does one that the rule doesn't know. Cutting "to Sgt. Day" from "Thanks to Sgt. Day and all." gives "Thanks. and all."
- A sentence that ends inside a passage loses its period if that looks like an abbreviation's. Cutting "in High St. Do" from "Tea in High St. Do come early." gives "Tea come early."

## What's proved
For every mutation, including any that's added later:
- Only its sender can write, reword or withdraw a notice.
- Only an editor can approve, place, cut or leave out a notice, or change an edition.
- A new or reworded notice has no cuts, and awaits review.
- After closing, an edition's saved notices, contact details and layout don't change, and it gets no new notices.

For the functions that decide:
- A notice's lines on the proof hold its sender's words, in order, less the first so many of the passages that they offered. Any punctuation there is the sender's own, in its order. Finding each column's notices, splitting their text into words and punctuation, and joining those up again are only tested.
- Unless a passage that has gone was marked by its words, a notice loses just what its cut passages hold. That covers every notice that was sent before punctuation was tidied.
- Of the choices that it's given, the search for cuts picks ones that fit and lose the fewest words, and finds none only if none fit. Listing each notice's choices and counting their words are only tested, against trying every permitted cut.
- The proof lists no obstacle to closing exactly when nothing awaits review and every column fits. Counting a column's lines is only tested.
- What the server sends for the proof is the same whatever anyone's saved contact details are. A phone number that a sender types in the notice itself is printed.
- Notices and contact details can only be opened for their sender, in an editor's call, or by the server's own rules and indexes. The compiler checks that no query has another way in. That a reader learns nothing of what another's notice says is tested too.

## What's only checked or tested
- The server checks every change, and refuses one that makes a cut which saves no line, closes an edition that isn't ready, or alters someone else's contact details.
- Which punctuation a cut leaves is tested, on drawn notices, clicks and orders. So is that the form sends what its preview showed.
- Line breaking, screens that are out of date, races, restarts, lost replies and the mail are tested. What the page draws is only tested too.
- Lines are broken by the letter widths of Times, and one test compares those with Chromium's. A device with no font like Times shows the same lines at a slightly different width.

## Where things are
- share/ is the typesetting and fitting, which the server and the page both run. Read words, wording, punctuation, typeset, columns, trims and proposal, in that order.
- src/ is the server. state.stet and rules.stet have the data and its rules, and access.stet says who sees what. A reader calls notices.stet, and an editor calls editions, desk, cuts and closing.
- site/ is the page, which starts in site/src/app.stet.

The page uses Stet's look, extra/sortable, extra/data_table, dialogs and icons. We left extra/diff_view, because a cut has to be shown inside the column's own lines, which it would reflow. We left widgets/tabs for the buttons that preview each cut, since they change one figure and have no panels, and widgets/toasts, since each result shows where it happens.

## Putting it online
Stet's pages are experimental, and `stet doc KNOWN.pages` lists their known bugs.

For a hosting service, run `stet release --verify --target x86_64-linux-gnu` and then `stet deploy docker`, which adds a Dockerfile and out/backup. Ship everything in out/, and give it these settings. `stet doc DEPLOY BACKUPS` has the rest.
- HOST=0.0.0.0 serves other machines, and PORT is 8080 by default. HOSTS lists the names that people call it by, separated by commas, such as notes.example.com or a router's nas.lan or nas.fritz.box. The server refuses any other, apart from an address or a local name such as localhost.
- STET_BEHIND_PROXY=https says that a proxy in front of it handles TLS. With no proxy, as on a local network, set it to `none`. Passwords and cookies then travel unencrypted.
- DATA is the folder that it saves in, which has to be on a disk that lasts. After the first start, set DATA_THERE=1, so that it won't start empty if that disk is missing. Back it up with `out/backup --from FOLDER --to NEW_FOLDER`, and never with cp.
- ADMIN_EMAIL and ADMIN_PASSWORD add an admin. Use an address that's yours, since its mail can reset the password. If no admin can sign in, a new address adds another.
- SMTP is the mail relay's HOST:PORT, and SMTP_LOGIN is user:password@HOST if it needs a login. MAIL_FROM is the sender's address, and SITE_URL is where a mail's links lead. Without them, nobody can join, and no sender is mailed.

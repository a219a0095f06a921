# Notes

## Open questions about the spec
- **What "runs over"?** "How many lines each runs over" could mean each notice or each column. A notice has no space of its own here, so it's each column. The lines that fall below a column's foot are shown there.
- **What are the "smallest" cuts?** We count words. The proposal is the one that makes the column fit with the fewest words lost, even if one family then loses more than another. The editor can choose other permitted cuts.
- **What if a notice can't fit even when it's cut?** The spec has no way out, so the editor can leave a notice out, and has to give its sender a reason.
- **Is a new phone number a revision?** We say no, since nothing that's printed changes. A change to the section, the heading, the words, the passages or their order is one.

## Rules that must always hold
**A reader** is anyone who has joined. They send notices, and can see, revise and withdraw their own. **An editor** can also open editions, see every notice and its contact details, arrange, cut or leave out notices, see the proof and close an edition. **An admin** is an editor who can also give roles. **A visitor** can only sign in or join.

1. A printed notice is its sender's own words, minus only passages that they offered, taken in their order.
2. Nobody but its sender can change a notice's words or passages, or withdraw it.
3. Only an editor can approve, place, cut or leave out a notice, or open, change or close an edition.
4. No cut is made unless it saves a line.
5. A revised notice loses its cuts, and isn't printed until an editor has approved it again.
6. An editor never approves or cuts a version of a notice that their screen hadn't shown.
7. An edition closes only when every column fits, and each of its notices is approved or left out.
8. After closing, nothing about an edition or its notices changes, and it takes no new ones.
9. A reader sees only their own notices.
10. Contact details never appear on the proof.

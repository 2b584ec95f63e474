# Notes

## Open questions
- Does a cap or a removal spoil a run's answer if a conflict in the same run would take the extra panel away anyway? The ticket has a conflict count as if it came just afterwards, so here it does, and the run starts again. The other reading would keep the answer, with numbers that count more papers for a reviewer than their cap.

## Rules that must always hold
1. Nobody is assigned a paper that they have a conflict with, whether it was found or declared, and whether that was before, during or after the run or the adjustment.
2. Every paper has three different reviewers, or is listed as unassigned with the reason.
3. No reviewer has more papers than their load cap, even after the chair's changes.
4. Judged by the workshop as it began, a fresh run leaves out no paper that it could add, and no other choice of reviewers for its papers has a higher total bid.
5. An address's domain is the lowercase part after its last @, so a change of case hides no conflict.
6. Nobody submits, bids or is assigned under an address that they haven't confirmed.
7. Only the chair sees who reviews a paper, or changes that.
8. Nobody reviews a paper with an author at their own institution, whether a run, the chair or an older version of the program assigned it.
9. Withdrawing a paper and then submitting it again from the same account never sheds a declared conflict.
10. Whatever was a conflict before institutions were compared is still one, so sharing a whole domain that isn't on the webmail list always is.
11. A repair never changes a panel that stands, whether a run or the chair made it.
12. Judged by the workshop as it began, a repair leaves out no paper that it could add. No other reviewers for the papers that it fills would bring back more members of their old panels, or as many with a higher total bid.
13. Only the chair sees an old panel or a repair's changes.
14. Only its submitter or the chair can correct a paper.
15. A correction loses no bid and no declared conflict.
16. A correction that's refused changes nothing.
17. The time of a correction tells its author nothing about who reviews the paper.
18. Nothing that an author or a reviewer does keeps a run from being done.
19. A paper's `coauthors_removed` counts each time that a correction, by anyone, has taken an address off it, and never goes down.

## Other rules
- An address's institution is the last two labels of its domain. It's the last three, if it has three, when the last label has two letters and the one before is ac, co, com, edu, go, gov, ne, net, or, org, re or res.
- A reviewer has a `same_domain` conflict with a paper if they and one of its authors have the same institution, and neither one's whole domain is on the webmail list. A panel that an older version stored with such a conflict becomes `late_conflict`.
- When a paper is deleted, by its submitter or the chair, each conflict that stands declared with it passes to every paper that the same account submits afterwards. There it's an ordinary `declared` conflict, and retracting it affects that paper alone. Bids don't pass on, and the author's replies show nothing of this.
- A correction replaces any of a paper's title, abstract and coauthors, by the rules for submitting. A field that's left out or null stays. The submitter stays its owner and first author, even when the chair corrects it. Anyone else gets 404, whatever the body's fields are.
- A correction uses no quota, and is accepted during a run. It changes nothing in the history or in a finished run's record, and gives an unassigned paper no new reason or old panel.
- If a corrected list of authors gives one of the paper's reviewers a conflict, that's a late conflict, and the reply is the same. So an author can unassign their own paper by listing made-up coauthors, though they aren't told that they have. Taking the coauthor off again doesn't bring the panel back, but a repair can. Someone who's taken off the list causes no conflict as its author.
- `coauthors_removed` starts at 0, also for papers that an older version stored. Reordering the list or changing an address's case takes nothing off, and putting someone back doesn't undo the count.
- A correction isn't a submission, so no deleted paper's conflicts pass to it.
- Sharing a submission to this workshop isn't a conflict until the chair adds the submissions to the history, since anyone could otherwise empty the table by listing made-up coauthors. That adds the papers that there are at that moment, as an import of their authors would. A later withdrawal takes nothing out, and clearing the history clears these too.
- An unwilling reviewer may be assigned. An eager bid counts 2, willing 1, no bid 0 and unwilling -1.
- When reviewers run short, a fresh run aims to cover as many papers as possible, and the total bid decides among the ways to do that. It can fall a little short, and `is_best` is then false.
- Only those whom the chair lists may review. A listed reviewer who submits under a second address, even rae+x@gmail.com for rae@gmail.com, may be given their own paper.
- Anyone who confirms an address may submit. Forty accounts can fill the 2,000 places, and the chair can delete their papers but can't bar them.
- Only a paper's submitter confirms their address. So an author can shut out whole institutions by listing made-up coauthors there.
- A new `CHAIR_EMAIL` adds a second chair, and the first keeps full access. Nothing removes a chair.
- An address is ASCII with no quoted part, even a coauthor's or one in the history, so josé@uni.es and "a@b"@x.org are refused. Write an international domain in its xn-- form.
- A reviewer who declares a conflict gets the same reply whether or not they had the paper, though it takes a few milliseconds longer if they did.
- A paper has three reviewers or none. If one of them turns out to have a conflict, it loses all three, and is listed as `late_conflict` until the chair or a run fills it.
- A dropout sets the reviewer's cap to 0, and each of their papers loses all three reviewers and is listed as `reviewer_left`. They stay listed. An unknown id gets 404, even during a run.
- The three whom a late conflict or a dropout takes from a paper are its old panel, which adds nothing to their loads. It's forgotten when the paper gets reviewers, when the chair adjusts it, even to none, or when a fresh run includes it. Nothing else alters it, not even a member's removal. A paper that an older version or an upgrade unassigned has none.
- A run is `fresh` or a `repair`. A fresh run replaces the chair's adjustments. While either is under way, adjustments, dropouts and other runs get 409.
- A repair tries every unassigned paper, within the room that's left under the caps. It aims to cover the most papers, then to bring back the most old members who may review the paper now, and then for the highest total bid. It can fall short in choosing which to leave out, and `is_best`, which compares it only with other repairs, is then false.
- A paper that a repair leaves out keeps its old panel. It's `too_few_reviewers` if fewer than three have no conflict and a cap above 0, however full they are, and otherwise `reviewers_full`.
- A repair's `assigned`, `unassigned` and `total_bid` count the whole table, with the papers that there were when it began.
- A repair's changes list each paper that it filled, even one whose old panel came back whole, but not one that was withdrawn while it ran. Nothing alters them later.
- Old panels and a repair's changes have their addresses in ASCII order.
- A run uses the papers, their authors and the bids as they were when it began. If a cap or a removal spoils its answer, counting any panels that conflicts would take away, it starts again, and after eight tries it fails and changes nothing. So does a run whose answer can't be shown to keep rule 4, or 12 for a repair.
- While a run saves its answer, changes to papers, declared conflicts, reviewers and the history wait. An author's or a reviewer's request about a paper waits for up to 15 minutes, which is as long as the run's try may take.
- No conflict starts a run again. If someone whom it chose for a paper has a conflict with it when the run ends, the paper is `late_conflict`, with the chosen three as its old panel. A paper that loses a standing panel during a repair stays `late_conflict`, with that old panel, even if the conflict is retracted. The run's numbers and changes are what they'd be without those conflicts.
- An unassigned paper's reason says what happened when it was left out, and isn't updated when caps or conflicts change.
- A reviewer may have as many papers as their cap. A cap can't go below the papers that they have, and a reviewer who has papers can't be removed.
- A reviewer's bids and declared conflicts are kept if they're removed and listed again.
- A reviewer never gets their own paper, even with a webmail address.
- A bid on a paper that the reviewer has a conflict with is saved, and has no effect.
- Reviewers see every paper's authors, so that they can tell what to declare. They aren't shown their assignments: the chair passes on the final table.
- The chair may also submit and review, and still sees everything. The chair's address comes from the settings, and isn't confirmed by mail.
- A paper is a title and an abstract, with no file.
- A person is one address, ignoring case, so ann+x@gmail.com isn't ann@gmail.com. The history should use the addresses that people use here.
- There are no deadlines for submitting, correcting or bidding.
- The quotas are 2,000 papers, 50 for each submitter, 100 coauthors for each paper, 1,000 reviewers, and 4 MB for each import. A title has up to 500 characters, and an abstract 10,000.

# Notes

## Rules that must always hold
1. Nobody is assigned a paper that they have a conflict with, whether it was found or declared, whenever it arose, and whether a run, the chair or an older version of the program assigned it. An author at their own institution is a conflict, and so is one who shares their whole domain, unless it's on the webmail list.
2. Every paper has three different reviewers, or is listed as unassigned with the reason.
3. No reviewer has more papers than their load cap, even after the chair's changes.
4. Judged by the workshop as it began, a fresh run leaves out no paper that it could add, and no other choice of reviewers for its papers has a higher total bid.
5. A repair never changes a panel that stands, whether a run or the chair made it. Judged by the workshop as it began, it leaves out no paper that it could add. No other reviewers for the papers that it fills would bring back more members of their old panels, or as many with a higher total bid.
6. An address's domain is the lowercase part after its last @, so a change of case hides no conflict.
7. Nobody submits, bids or is assigned under an address that they haven't confirmed.
8. Only the chair changes who reviews a paper, and only the chair sees its panel, its old panel or a repair's changes. The time of a correction tells its author nothing about who reviews the paper.
9. Withdrawing a paper and then submitting it again from the same account never sheds a declared conflict.
10. Only its submitter or the chair can correct a paper. A correction loses no bid and no declared conflict, and one that's refused changes nothing.
11. A paper's `coauthors_removed` counts each time that a correction, by anyone, has taken an address off it, and never goes down.
12. Nothing that an author or a reviewer does keeps a run from being done.

## Other rules
### People
- A person is one address, ignoring case, so ann+x@gmail.com isn't ann@gmail.com. The history should use the addresses that people use here, and a reviewer who submits under a second address may be given their own paper.
- An address is ASCII with no quoted part, even a coauthor's or one in the history, so josé@uni.es and "a@b"@x.org are refused. Write an international domain in its xn-- form.
- Anyone who confirms an address may submit. Forty accounts can fill the 2,000 places, and the chair can delete their papers but can't bar them.
- Only those whom the chair lists may review. Their bids and declared conflicts are kept if they're removed and listed again.
- Reviewers see every paper's authors, so that they can tell what to declare. They aren't shown their assignments: the chair passes on the final table.
- The chair may also submit and review, and still sees everything. The chair's address isn't confirmed by mail.
- A new `CHAIR_EMAIL` adds a second chair, and the first keeps full access. Nothing removes a chair.

### Papers
- A paper is a title and an abstract, with no file. Only its submitter confirms their address.
- There are no deadlines for submitting, correcting or bidding, and a run doesn't stop any of them.
- The quotas are 2,000 papers, 50 for each submitter, 100 coauthors for each paper, 1,000 reviewers, and 4 MB for each import. A title has up to 500 characters, and an abstract 10,000.
- A correction's fields follow the rules for submitting, and one that's left out or null stays. It counts against no quota of papers. The submitter stays the owner and first author, even when the chair corrects it. Anyone else gets 404, whatever the body's fields are.
- Reordering a paper's coauthors, or changing an address's case, doesn't count in `coauthors_removed`.

### Conflicts
- An address's institution is the last two labels of its domain. It's the last three, if it has three, when the last label has two letters and the one before is ac, co, com, edu, go, gov, ne, net, or, org, re or res.
- A conflict by institution is shown as `same_domain`, and there's none if either person's whole domain is on the webmail list. A panel that an older version stored with such a conflict becomes `late_conflict`.
- When a paper is deleted, by its submitter or the chair, each conflict that stands declared with it passes on, as README.md describes. On a later paper it's an ordinary `declared` conflict, and retracting it affects that paper alone. Bids don't pass on, and the author's replies show nothing of this.
- Sharing a submission to this workshop isn't a conflict until the chair adds the submissions to the history, since anyone could otherwise empty the table by listing made-up coauthors. A later withdrawal or correction changes nothing in the history.
- Whoever causes a late conflict gets the same reply as if they hadn't. So an author can unassign their own paper by listing made-up coauthors, and isn't told. Taking the coauthor off again doesn't bring the panel back, but a repair can.

### Bids and caps
- An eager bid counts 2, willing 1, no bid 0 and unwilling -1. An unwilling reviewer may be assigned.
- A bid on a paper that the reviewer has a conflict with is saved, and has no effect while the conflict lasts.
- A reviewer may have as many papers as their cap. A cap can't go below the papers that they have, and a reviewer who has papers can't be removed.
- A reviewer who drops out stays listed. A dropout for an unknown id gets 404, even during a run.

### Unassigned papers
- A paper that loses its panel is listed as `late_conflict`, or after a dropout as `reviewer_left`, until the chair or a run deals with it.
- A paper that a run leaves out is `too_few_reviewers` if fewer than three have no conflict and a cap above 0, however full they are, and otherwise `reviewers_full`.
- The reason says what happened when the paper was left out, and isn't updated when caps, conflicts or authors change.
- An old panel adds nothing to its members' loads. It's forgotten when the paper gets reviewers, when the chair adjusts it, even to none, or when a fresh run includes it. Nothing else alters it, not even a member's removal. A paper that an older version or an upgrade unassigned has none.
- Old panels and a repair's changes have their addresses in ASCII order.

### Runs
- A fresh run replaces the chair's adjustments. While a run of either kind is under way, adjustments, dropouts and other runs get 409.
- When reviewers run short, a fresh run aims to cover as many papers as possible, and the total bid decides among the ways to do that.
- A run uses the papers, their authors and the bids as they were when it began. If a cap or a removal spoils its answer, it starts again, even if a conflict in the same run would have taken the extra panel away. After eight tries it fails and changes nothing. So does a run whose answer can't be shown to keep rule 4, or 5 for a repair.
- No conflict starts a run again. If someone whom it chose for a paper has a conflict with it when the run ends, the paper is `late_conflict`, with the chosen three as its old panel. A paper that loses a standing panel during a repair stays `late_conflict`, with that old panel, even if the conflict is retracted.
- While a run saves its answer, changes to papers, declared conflicts, reviewers and the history wait. An author's or a reviewer's request about a paper waits for up to 15 minutes, which is as long as the run's try may take.
- A repair's `assigned`, `unassigned` and `total_bid` count the whole table, with the papers that there were when it began. Its `is_best` compares it only with other repairs.
- A repair's changes list each paper that it filled, even one whose old panel came back whole, but not one that was withdrawn while it ran.
- Nothing alters a finished run's numbers or changes.

# Notes

## Open questions
- **Is cs.mit.edu the same institution as mit.edu?** The spec defines a domain as all that follows the last @, so they differ here. A reviewer has to declare such a conflict.
- **May an unwilling reviewer be assigned?** Only conflicts exclude anyone in the spec, so yes. An eager bid counts 2, willing 1, no bid 0 and unwilling -1.
- **Which papers go without when reviewers run short?** A run aims to cover as many papers as possible, and the total bid decides among the ways to do that. That choice is NP-hard, so it can fall a little short, and `is_best` is then false. The alternative is a search with no time limit.
- **Who may review?** Only those whom the chair lists. Otherwise an author could sign up again under a webmail address and review their own paper. A listed reviewer can still do that by submitting under a second address, even rae+x@gmail.com for rae@gmail.com.
- **Should a declared conflict outlast a paper's being submitted again?** It doesn't. To change a paper, its author withdraws it and submits it again, which loses its bids and declared conflicts, so the next run may give it to a reviewer who had declared one. The alternatives are to let authors edit a paper, or to declare conflicts with people, along with a deadline for submitting.
- **Do coauthors have to confirm their addresses?** Only the submitter does. So an author can shut out whole institutions by listing made-up coauthors there, and steer the paper toward a friend.
- **Is sharing a submission to this workshop a conflict?** The spec names only the imported history, so a reviewer who wrote one submission with Ann may be given Ann's other one.
- **Does a new `CHAIR_EMAIL` replace the chair?** It adds a second, and the first keeps full access. Nothing removes a chair.
- **Who may submit?** Anyone who confirms an address. Forty accounts can fill the 2,000 places, and the chair can delete their papers but can't bar them.
- **Are josé@uni.es and "a@b"@x.org valid addresses?** They're refused, even as a coauthor or in the history, since an address here is ASCII with no quoted part. Write an international domain in its xn-- form.
- **May a reviewer learn that they had a paper by declaring a conflict with it?** The reply is the same, but takes about a millisecond longer. They lose the paper, and learn nothing of its other reviewers.

## Rules that must always hold
1. Nobody is assigned a paper that they have a conflict with, whether it was found or declared, and whether that was before or after the assignment.
2. Every paper has three different reviewers, or is listed as unassigned with the reason.
3. No reviewer has more papers than their load cap, even after the chair's changes.
4. A run leaves out no paper that it could add, and no other choice of reviewers for its papers has a higher total bid.
5. An address's domain is the lowercase part after its last @, so a change of case hides no conflict.
6. Nobody submits, bids or is assigned under an address that they haven't confirmed.
7. Only the chair sees who reviews a paper, or changes that.

## Other rules
- A paper has three reviewers or none. If one of them turns out to have a conflict, it loses all three, and is listed as `late_conflict` until the chair or a run fills it.
- A run starts afresh, so it replaces the chair's adjustments. While one is under way, adjustments and other runs get 409.
- A run uses the papers and bids that there were when it began. If a conflict, a cap or a removal spoils its answer, it starts again, and after eight tries it fails and changes nothing. So does a run whose answer can't be shown to keep rule 4.
- An unassigned paper's reason says what happened when it was left out, and isn't updated when caps or conflicts change.
- A reviewer may have as many papers as their cap. A cap can't go below the papers that they have, and a reviewer who has papers can't be removed.
- A reviewer's bids and declared conflicts are kept if they're removed and listed again.
- A reviewer never gets their own paper, even with a webmail address.
- A bid on a paper that the reviewer has a conflict with is saved, and has no effect.
- Reviewers see every paper's authors, so that they can tell what to declare. They aren't shown their assignments: the chair passes on the final table.
- The chair may also submit and review, and still sees everything. The chair's address comes from the settings, and isn't confirmed by mail.
- A paper is a title and an abstract, with no file.
- A person is one address, ignoring case, so ann+x@gmail.com isn't ann@gmail.com. The history should use the addresses that people use here.
- There are no deadlines for submitting or bidding.
- The quotas are 2,000 papers, 50 for each submitter, 100 coauthors for each paper, 1,000 reviewers, and 4 MB for each import. A title has up to 500 characters, and an abstract 10,000.

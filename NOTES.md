# Notes

## Open questions
- **Is cs.mit.edu the same institution as mit.edu?** The spec defines a domain as all that follows the last @, so they differ here. A reviewer has to declare such a conflict.
- **May an unwilling reviewer be assigned?** Only conflicts exclude anyone in the spec, so yes. An eager bid counts 2, willing 1, no bid 0 and unwilling -1.
- **Which papers go without when reviewers run short?** As many papers as possible are covered, and the total bid decides among the ways to do that.
- **Who may review?** Only those whom the chair lists. Otherwise an author could sign up again under a webmail address and review their own paper.

## Rules that must always hold
1. Nobody is assigned a paper that they have a conflict with, whether it was found or declared, and whether that was before or after the assignment.
2. Every paper has three different reviewers, or is listed as unassigned with the reason.
3. No reviewer has more papers than their load cap, even after the chair's changes.
4. A run leaves out no paper that it could add, and no other choice of reviewers for its papers has a higher total bid.
5. An address's domain is the lowercase part after its last @, so a change of case hides no conflict.
6. Nobody submits, bids or is assigned under an address that they haven't confirmed.
7. Only the chair sees who reviews a paper, or changes that.

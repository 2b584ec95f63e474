# Reviews

## 2027-01-07, at a9c55e8
One bug was found. All of this was seen on the built server, with Postgres.

### Bug: an author can find out who reviews their paper, by timing corrections
**Input.** List 40 reviewers, r0@u0.edu to r39@u39.edu. Ann submits A, which the chair gives to three of them, and C, which stays unassigned. Then, with only Ann's token:
1. She sends `PATCH /papers/:id` to A and to C in turn, 100 times each, with 100 new made-up coauthors at nowhere.org every time. She takes the median of A's time less C's. It's 0.4 to 0.8 ms, of about 6 ms.
2. She sends A `{"coauthors": ["r0@u0.edu"]}`, and measures the gap again over 30 pairs. If it has halved, she confirms that over 200.
3. If the gap is still there, she goes on to the next reviewer. If it's gone, that one had her paper.

**The right answer.** She learns nothing. NOTES.md's rule 7 is "Only the chair sees who reviews a paper", and rule 13 says the same of an old panel.

**What happened.** She named one of A's three reviewers for 10 papers out of 10, with no wrong name, in 3 to 13 s each. Every reply was 204. A was left as `late_conflict`, with that reviewer on its old panel, whom a repair would prefer. With 100 coauthors of about 245 characters the gap is 1.5 ms, and A was the slower in 96 of 100 pairs.

README.md spoke only of the one correction that takes a panel away, which can be timed just once. This gap can be measured as often as she likes, since corrections have no quota. It was measured on loopback on an idle machine, and a first try with 14 requests or fewer for each guess, not in pairs, did no better than chance. A network would take more requests.

### For the owner to decide
README.md or NOTES.md names each of these gaps, or its cause. Each was tried, and could hurt someone.
1. **An author can choose their three reviewers, and then hide it.** Ann listed 37 of the 40 reviewers as coauthors. The run gave her paper to the other three, who had all bid unwilling. She then sent `{"coauthors": []}`. The panel stood, and the chair's table and `GET /papers` showed nothing odd. Before corrections, the made-up names stayed on the paper. 100 coauthors are enough for a committee of 103, or a larger one whose members share institutions.
2. **One author can make runs fail for everyone.** There were about 400 papers and 80 reviewers. One author corrected one paper ten times a second, each time with coauthors at a random 40 of the reviewers' institutions. The fresh run was `failed` after 85 s, and with four such callers so was a repair. The run doesn't say which paper spoiled it. The chair can delete the paper, but can't bar the account.
3. **A declared conflict can be shed.** Rae declares a conflict with A and bids eager on B, both Ann's. Ann corrects each into the other, withdrawing nothing, and a run gives Rae the paper that she declared. It also happens if Ann submits the new version before she withdraws the old, which an honest author might well do.
4. **A reviewer can get their own paper.** rae@gmail.com submitted as rae+x@gmail.com, bid eager, and was given it.
5. **Domains give false conflicts, and miss real ones.** Two people at comcast.net, onet.pl or vip.163.com are `same_domain`, and so are inra.gouv.fr and culture.gouv.fr. fb.com and meta.com have no conflict.
6. **A short-handed run can leave out papers that could be covered.** With 300 reviewers with caps of 1, and 300 papers that three or four of them may review, a run covered 98 where 100 was possible. It did say that `is_best` was false.

### What else was tried, and held
- 4,833 random steps against a separate model, covering submitting, correcting, withdrawing, bids, declarations, the history, caps, dropouts and adjustments. Its 192 runs and 383 repairs, of up to seven papers, each matched the best of all assignments.
- Odd titles, addresses, ids, caps and bodies, such as NUL, half a surrogate pair, a formula, a trailing dot and a repeated field. A stranger's correction, a repeated submission, a reset code used twice, signing up as the chair, and a `CHAIR_EMAIL` that's an author's.
- 40 callers at once who submit, bid, declare or correct, with none refused. Runs, repairs and imports under streams of bids, submissions, withdrawals and harmless corrections.
- SIGTERM and SIGKILL during a run. It was done 12 s and 30 s after the restart.
- Runs and repairs from no papers or reviewers up to 2,000 and 1,000, mostly short-handed. At up to 600 papers the slowest took 25 s, and at 2,000 it took 59 s, on a busy machine.
- A page of 100 of the longest papers, and 4 MB imports, one of them a single paper with 465,000 authors.

## 2027-01-07, at 90b2454
This looked where the review above didn't, and found one more bug. The code hasn't changed, so that review's bug and its six gaps stand. All of this was seen on the built server, with Postgres 15 on four cores.

### Bug: with a large history, one author or reviewer can keep a run from ever ending
**Input.** There are 400 papers of up to five authors, and 80 reviewers with caps of 17 and bids on an eighth of the papers. Those were put straight into the database. The chair imports a million authorships, in eight `POST /history` calls of 25,000 papers, each by one reviewer and four others who have submitted nothing. No paper is assigned, and a fresh run takes 3 to 4 s. Then:
1. Ann, an ordinary author, submits a paper and withdraws it, about eight times a second, and keeps on.
2. The chair sends `POST /runs`.

**The right answer.** The run is `done` in seconds. Ann's papers bring no conflict, and change no cap or reviewer, so by NOTES.md nothing spoils its answer. Even a run that is spoiled should end, as `failed`, after eight tries.

**What happened.** The run stayed `running` for as long as she kept on, which was 4 minutes once and 3 minutes a second time. Meanwhile adjustments, dropouts and repairs got 409, "Wait for run 3 to end". The chair can't cancel a run or bar an account, and isn't told what's wrong. It was `done` 3 s after she stopped. Restarting the server, which cut her off for a moment, also let it finish. Nothing was lost.

A larger workshop needs only one change a second, of other kinds too. Each of these was still `running` when the changes were stopped, and was `done` within 7 s of that:

| Papers, reviewers, authorships | Once a second | Alone | Watched for |
|-|-|-|-|
| 400, 80, 2.5 million | An author submits and withdraws | 7 s | 200 s |
| 2,000 of 101 authors, 1,000, 1 million | An author corrects one title | 11 s | 200 s |
| The same | A reviewer with a cap of 0 declares or retracts one conflict | 11 s | 200 s |

The last was also watched for 10 minutes, in which the log said 28 times that a transaction "conflicted with others on every try".

It takes a large history, though README.md gives that no quota and speaks of a million. With 500,000 authorships or fewer, the first input's run was done in 4 s. This isn't gap 2 above, where a correction does spoil the answer and the run ends as `failed`.

### What else was tried, and held
- Mail through an SMTP relay, with STARTTLS and a login. Thirty refused addresses, thirty deferred ones and one that stalled held up nobody else's code. A greylisted code came after five minutes, and one outlasted a relay's outage and SIGKILL.
- Password resets, including the chair's with a `CHAIR_EMAIL` in mixed case. The old session ended, and a restart didn't bring the old password back.
- Upgrades from builds of 2760de4 and 024a69b that had papers, bids, declarations, a history and a run, with two new servers starting at once. Only the panel with a colleague on it was released.
- Two servers on one database: eight repairs started at once, connections cut 60 times during a run, and the solving server frozen. The other finished the run, and the first didn't undo a later adjustment when it woke.
- An `Idempotency-Key` used again by the same caller, by another, with another body and on another route. Every list paged past 200 rows. Missing, null and misspelt fields in imports and adjustments.
- 205 random workshops of 12 to 400 papers and 4 to 300 reviewers, with uneven caps, each with a run, dropouts and a repair. None failed, and the slowest took 30 s on a busy machine. Their answers weren't compared with a model.
- Adjustments, imports, dropouts, runs and repairs under steady corrections, declarations, bids and reads from a second server, at up to 2,000 papers, 400 reviewers and a million authorships in which a fifth of the papers have a reviewer.

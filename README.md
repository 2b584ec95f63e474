# Paper reviewer assignment

This is an HTTP service for the program chair of a workshop, who has to find three reviewers for each of a few hundred papers. Authors submit papers, and reviewers bid on them. The chair then starts a *run*, which gives each paper a *panel* of three reviewers, with the highest total bid. Nobody gets a paper that they have a conflict of interest with, or more papers than their load cap. The chair can adjust the table by hand, repair it when someone drops out, and download it.

The service keeps its data in Postgres. SPEC.md is its brief, and NOTES.md lists its rules.

## A first workshop
You need Stet, curl, and Postgres 14 or later. In the project's folder, build the server and start it. If `DATABASE_URL` isn't set, this makes a development database. It sends no mail, and writes each message to server.log instead.

    stet build
    export CHAIR_EMAIL=chair@workshop.org CHAIR_PASSWORD='a long password' SMTP=log MAIL_FROM=papers@workshop.org
    kit/bin/with-database tmp/main > server.log 2>&1

Then paste this into bash in a second terminal, in the same folder. It expects a database that's still empty.

```sh
url=http://127.0.0.1:8080
token_in() { sed 's/.*"token":"\([^"]*\)".*/\1/'; }
call() { token=$1 route=$2; shift 2; curl -s -H "Authorization: Bearer $token" "$url$route" "$@"; echo; }

# To sign up, ask for a code, read it in the mail, and send it back with a password.
sign_up() {
  curl -s "$url/email-codes" --json '{"email":"'$1'"}'
  until code=$(grep -F -A1 "$1" server.log | grep -Eo '[a-z0-9]{4}(-[a-z0-9]{4}){2}'); do sleep 1; done
  curl -s "$url/signup" --json '{"email":"'$1'","code":"'$code'","password":"a long password"}' | token_in
}

# The chair logs in, once the server is up.
until curl -sf -o /dev/null "$url/healthz"; do sleep 1; done
chair=$(curl -s "$url/login" --json '{"email":"chair@workshop.org","password":"a long password"}' | token_in)

# An author signs up and submits a paper.
ann=$(sign_up ann@mit.edu)
call "$ann" /papers --json '{"title":"On Flows","coauthors":["bo@cmu.edu"]}'

# The chair lists three reviewers, and each of them signs up and bids.
for email in rae@eth.ch sam@ox.ac.uk tom@inria.fr; do
  call "$chair" /reviewers --json '{"email":"'$email'","load_cap":6}'
  call "$(sign_up $email)" /papers/1/bid -X PUT --json '{"bid":"eager"}'
done

# The chair starts a run, waits for it to end, and downloads the table.
call "$chair" /runs -X POST
while call "$chair" /runs/1 | grep -q running; do sleep 1; done
call "$chair" /assignments.csv -o assignments.csv
cat assignments.csv
```

The table that it prints has the paper and its three reviewers:

```csv
paper_id,title,reviewer_1,reviewer_2,reviewer_3,why_unassigned
"1","On Flows","rae@eth.ch","sam@ox.ac.uk","tom@inria.fr",""
```

## Runs and repairs
A run only uses reviewers whom the chair has listed and who have signed up. A paper that it can't cover is listed with the reason.

A *fresh* run assigns every paper. If there are reviewers enough for every paper that has three without a conflict, it finds the highest total bid. If not, it also has to choose which papers to leave out. It makes a close guess, and then searches within a budget. A run's `is_best` is false if the budget ran out, and another choice of papers might then cover more or have a higher total. In that case, raise some caps and run it again.

A late conflict or a dropout takes all three reviewers from a paper, which remembers them as its *old panel*. A late conflict can come from a reviewer's declaration, from the history, or from a correction that adds a coauthor. One that arrives during a run costs only that paper its panel, and doesn't show in the run's numbers or changes.

A *repair* tries every unassigned paper, within the room that's left under the caps, and leaves every other panel alone. It covers as many papers as it can, then brings back the most old members who may still review, and then goes by the bids. It chooses which papers to leave out as a fresh run does.

## Routes
Bodies are JSON. Signing up or logging in returns a `token`, to send as a bearer token. The lists of papers, bids, reviewers and runs come 100 at a time: pass a page's `next` as `?after=`.

| Who | Route | Body | |
|-|-|-|-|
| Anyone | `POST /email-codes` | `email` | Mails a code |
| | `POST /signup` | `email`, `code`, `password` | Confirms the address and makes the account |
| | `POST /login` | `email`, `password` | |
| | `POST /reset-codes`, `POST /reset` | `email`; then `code`, `password` | Replaces a forgotten password |
| Signed in | `POST /logout` | | |
| | `POST /papers` | `title`, optional `abstract` and `coauthors` | Submits a paper |
| | `GET /papers`, `DELETE /papers/:id` | | Your own, or anyone's for the chair. Each is listed with its `coauthors_removed` |
| | `PATCH /papers/:id` | any of `title`, `abstract` and `coauthors` | Corrects your own, or anyone's for the chair. `coauthors` replaces the list |
| Reviewer | `GET /bids` | | Every paper, with your `bid` and any `conflict` |
| | `PUT /papers/:id/bid` | `bid`: `eager`, `willing` or `unwilling` | |
| | `PUT`, `DELETE /papers/:id/conflict` | | Declares or retracts a conflict |
| Chair | `POST /reviewers` | `email`, `load_cap` | Lists a reviewer, before or after they sign up |
| | `GET /reviewers`, `DELETE /reviewers/:id` | | |
| | `PATCH /reviewers/:id` | `load_cap` | |
| | `POST /reviewers/:id/dropout` | | Sets their cap to 0, and unassigns their papers |
| | `POST /history` | `papers`: `[{"authors": [address, …]}, …]` | Adds to the coauthorship history |
| | `POST /history/submissions` | | Adds each paper that's submitted now, as an import of its authors would |
| | `DELETE /history` | | Clears it, including those |
| | `POST /runs` | | Starts a fresh assignment in the background |
| | `POST /repairs` | | Starts a run that only fills the unassigned papers |
| | `GET /runs`, `GET /runs/:id` | | `kind` is `fresh` or `repair`, and `status` is `running`, `done` or `failed` |
| | `GET /runs/:id/changes` | | Who was `added` to and `dropped` from each paper that a repair filled |
| | `GET /assignments`, `GET /assignments.csv` | | Each paper's reviewers, or why it has none. The JSON also has an unassigned paper's `old_panel` |
| | `PATCH /assignments` | `papers`: `[{"paper_id": 1, "reviewers": [three addresses, or none]}, …]` | Makes all of the changes or none, so reviewers can swap |

## Settings
The server reads these from its environment.

| Setting | |
|-|-|
| `DATABASE_URL` | The Postgres database. The server makes its tables |
| `CHAIR_EMAIL`, `CHAIR_PASSWORD` | The chair's account, which is made at the first start with that address, unless someone has signed up with it. A later change of password here does nothing |
| `SMTP`, `MAIL_FROM` | The mail relay's HOST:PORT, or `log` to print each mail, and the sender's address |
| `SMTP_LOGIN` | user:password@HOST, if the relay needs it |
| `HOST`, `PORT`, `HOSTS` | Where it listens, 127.0.0.1:8080 by default, and the names that it answers to |

To upgrade, stop the old server first, so that it stores no panel that the new rules refuse.

## What's proved, and what's only tested
A *plan* is the server's working copy of the papers, the reviewers and who has which. It's loaded from the database for a run, the table or the chair's adjustments.

**Proved:**
- An address's domain is the lowercase part after its last @, and two spellings that differ only in case are one address.
- An address's institution is the last two labels of its domain, or the last three under a country's shared suffix such as ac.uk. A domain counts as webmail exactly when it's on the list.
- A reviewer has a conflict with a paper exactly when they're one of its authors, have written with one, have declared a conflict, or share an institution with one and neither address is webmail. Sharing a whole domain that isn't webmail is always a conflict.
- In any plan, whether a run or the chair made it, every paper has three different reviewers or a reason, nobody has a paper that they have a conflict with, and nobody is over their cap. A plan accepts any three reviewers who keep those rules, for a paper that has none.
- Loading loses nothing that the database returns: no paper, reviewer, cap, declared conflict, past coauthor or bid. A stored panel is kept unless one of its members has a conflict, and then it becomes the old panel.
- A run sends the database what it worked out, for each paper that's still there. But if one of a new panel has a conflict with the paper by then, they become its old panel. The plan never refuses a run's answer for a conflict. Saving a plan sends every change to a paper's reviewers, reason or old panel, and nothing that isn't in the plan.
- A repair keeps each panel that stands, both when it begins and when it's saved, and saves nothing for a paper that had one when it began. A paper that it leaves out keeps its old panel, and one that a fresh run leaves out has none.
- A repair lists changes for just the papers that it chose a panel for and that are still there, and names exactly who joined and left each. Storing that list and reading it back are only tested.
- The table has one row for each paper in the plan, with its reviewers, or its reason and old panel. The CSV has the same rows, without the old panels. Its header, and sending it, are only tested.
- A paper's authors are its submitter, first, then its coauthors, and nobody else. That the routes pick the right submitter and save that list is only tested.
- Submitting, correcting and bidding never load the whole plan, which is costly.
- A run or a repair says that a paper has too few reviewers exactly when, as it began, fewer than three had a cap above 0 and no conflict with it. The total bid that it works out is that of its panels.

**Checked on every run, by a check that's proved.** The solver itself isn't proved. An answer that fails the check in src/audit.stet isn't saved, and that the solver's answers pass is only tested. For the workshop as it was when the run began:
- After a fresh run, no other reviewers for the covered papers have a higher total bid. No paper that's left out could be added, even by moving reviewers.
- After a repair, no other reviewers for the papers that it fills would bring back more old members, or as many with a higher total bid. No paper could be added without changing a panel that stands.
- Neither says that the best papers were chosen when reviewers run short. Another choice may cover more, or have a higher total. That, and `is_best`, are only tested.

**Where the proofs stop:**
- They don't cover the SQL statements, the queue that hands on a run's answer to be saved, or the libraries that write JSON and CSV. They assume that the query for past coauthors returns each author once.
- They take as given the webmail list, which suffixes are shared, the points for each bid, and the functions that look up a bid or a past coauthor.
- They don't cover taking a paper from its reviewers, and keeping its old panel, after a declared conflict, a dropout or a correction. The database's checks and the tests do.
- They say nothing of who may see or change what, which is only tested.

**Checked by the database on every change.** Each paper has three different reviewers or a reason. An old panel has three members, and only an unassigned paper has one. Nobody is over their cap, or is assigned without a confirmed address. No panel has a conflict of any kind, whether that or the panel came first. Another program that writes to the database at the same time as the server has to use serializable transactions, or a past coauthor could get through. The table would still show that paper as `late_conflict`.

**Only tested:**
- A plain model checks the SQL statements, the chair's adjustments, dropouts, corrected coauthors and the count of those removed, old panels, and the numbers and changes that a run records, over 550 random steps.
- Only its submitter or the chair can correct a paper. A correction keeps the paper's bids and declared conflicts, and one that's refused changes nothing.
- The choice of which papers to leave out when reviewers run short, and `is_best`, are compared with trying every assignment, at up to 15 papers. At 300, where the search runs out, they're compared with workshops whose best is known, and a run has to cover 99% as many papers and get 97% of the total. A repair is held to the same, with old members in place of the total. Another workshop may fall further short, most likely if nearly every reviewer has a conflict with each paper.
- A declared conflict passes on from a deleted paper, and an author's replies show nothing of it.
- A run starts again for a cap or a removal that spoils its answer, and never for a conflict. Conflicts during it leave what they would just afterwards.
- A run is done in about its usual time while authors and reviewers keep changing things. Their requests succeed, apart from the one limit under "Memory and time".
- Old panels and changes are sorted.
- Adding the submissions to the history stores what importing their authors would.
- The right suffixes count as shared, and the database tells institutions apart as the code does. An upgrade releases just the panels that have an author's colleague on them.
- The webmail list matches the database's copy, and has nothing that's named as a university or a government body is.
- An author or a reviewer gets the same replies from every route whatever the assignments are. A correction also takes as long whatever they are, both in a simulation and, by slow/timing.py, on the built server.
- Tests also cover which texts count as addresses, confirming an address, who may use each route, the conflicts that a reviewer is shown, changes that race, and runs that crash or fail.
- The largest papers fit the server's limits, and so do histories in which nearly every reviewer has written with nearly every author.

## Limits
### Memory and time
NOTES.md gives the quotas. At those, with the longest addresses, a run or one of the chair's requests takes about 500 MB of memory, and the server can reach 1 GB. A repair's search for which papers to leave out can take about 40 s.

The history has no quota, and the time to load the table grows with it, to about 3 s at a million authorships. A run loads it again as it saves its answer, and other changes wait for that, so none can hold the run up.

With 2.5 million authorships, and others sending dozens of changes a second, a correction of coauthors during a run can get 503. That made slow/busy_history.py fail once in four tries. It didn't happen at 125,000 authorships.

There's no limit on the rate of requests, and a flood of costly ones slows everything. With 2.5 million authorships, 30 callers who kept reading `GET /bids` made a run of 6 s take 51.

### What conflicts are missed
An institution is told by the end of a domain, so cs.mit.edu is mit.edu, and eng.ox.ac.uk is ox.ac.uk. That rule can join separate institutes under one domain, and it misses an institution with two unrelated domains. A webmail provider that isn't on the list causes extra conflicts.

A conflict that was declared with a deleted paper passes to the papers that the same account submits afterwards. It doesn't reach those that were submitted before the deletion, or another account's. So it's missed if an author submits the new version before withdrawing the old, corrects an earlier paper into it, or has a coauthor submit it. A declared conflict stays with a paper's id, so correcting one paper into another sheds it even if nothing is withdrawn.

Conflicts are found from a paper's authors as they're listed now, so leaving a real coauthor out, or taking one off, hides theirs.

The service can't tell a made-up coauthor from a real one. So an author can pick her own panel, by listing the other reviewers or their colleagues as coauthors and taking them off after the run, and that panel stands. The sign of it is the paper's `coauthors_removed` in `GET /papers`, which goes up by one each time that a correction, even the chair's, takes an address off it. It starts at 0, also for a paper from before the count was kept, and never goes down. Mending a mistyped address counts too, so look for a high count, or for a long list of authors that's still there.

### What timing can still show
A correction is answered after 180 ms, or the next multiple of that if it isn't yet done, whether it's accepted or refused. So its time doesn't show whether the paper had a panel, who was on it, or whether it lost it. Timing can still show something in three ways:
- **A correction's work can take over 140 ms,** where a few are usual. It may then be answered 180 ms later with a panel than without. That takes an overloaded server or a distant database, or authors and reviewers who have over 100,000 past papers between them. An author can bring that about by flooding the server, or, in a history that large, by whom she lists.
- **An author can watch for the moment when a correction is saved,** with other requests. That's about a millisecond later if the paper has a panel, and more with a large history. Each correction begins up to 40 ms late, at random, so it would take her very many tries.
- **Other requests aren't evened out.** Withdrawing a paper takes a little longer if it had a panel. Declaring a conflict takes a few milliseconds longer if the reviewer had that paper, which they then lose. Submitting takes up to 0.1 s longer if 1,000 conflicts pass on from a deleted paper.

## Running the checks
`stet prove` proves the claims, and `stet test --scripts` runs the tests and the scripts in test/. The scripts in slow/ take up to eight minutes each, so they're run by hand, one at a time, on an idle machine. They need Python 3 and psql. Each needs an empty folder and an empty database, which these lines give it if `DATABASE_URL` isn't set. Run them from the project's top, after `stet build`:

    project=$PWD
    for script in "$project"/slow/*; do
      (cd "$(mktemp -d)" && PROGRAM="$project/tmp/main" PORT=8090 "$project/kit/bin/with-database" "$script") || echo "$script failed"
    done

#!/bin/sh
# Sends the built server's heavy routes the most that the quotas allow: 2,000 papers of 101 authors
# each, 1,000 reviewers who have all bid on every paper, and 4 MB of history. The reviewers run
# short, so the run has to search. Most rows are put straight into the database, to save time.
# It takes about a minute, so the gate leaves it out. Run it in an empty folder, with PROGRAM, PORT,
# URL and the DATABASE_URL of an empty database.
set -e

CHAIR_EMAIL=chair@workshop.org CHAIR_PASSWORD='a long password' SMTP=log MAIL_FROM=papers@workshop.org \
  "$PROGRAM" > server.log 2>&1 &
server=$!
trap 'kill $server; wait $server' EXIT
curl -sf --retry 30 --retry-connrefused --retry-delay 1 "$URL/healthz" > /dev/null

token=$(curl -sf "$URL/login" --json '{"email":"chair@workshop.org","password":"a long password"}' |
  sed 's/.*"token":"\([^"]*\)".*/\1/')

# call STATUS METHOD PATH [CURL'S ARGUMENTS] leaves the body in the file reply.
call() {
  status=$1 method=$2 path=$3
  shift 3
  got=$(curl -s -o reply -w '%{http_code} %{time_total}' -H "Authorization: Bearer $token" \
    -X "$method" "$URL$path" "$@")
  echo "$method $path: $got s"
  [ "${got% *}" = "$status" ] || { cat reply; tail -5 server.log; exit 1; }
}

sql() { psql "$DATABASE_URL" -qAt -v ON_ERROR_STOP=1 "$@"; }

sql <<'SQL'
insert into st_member (id, name, login_name, stamp)
  select 'm' || i, 'r' || i || '@u' || i || '.edu', 'r' || i || '@u' || i || '.edu', '' from generate_series(1, 999) i;
insert into person select id, name from st_member where role = 0;
insert into reviewer (address, load_cap) select address, 5 from person;
insert into paper (submitter_id, title, abstract, authors)
  select 'm' || p % 999 + 1, repeat('t', 500), repeat('a', 10000),
    array(select 'a' || (p * 50 + a) % 20000 || '@u' || (p * 101 + a) % 5003 || '.edu' from generate_series(0, 100) a)
  from generate_series(1, 2000) p;
insert into bid
  select address, paper.id, case hashtext(address || paper.id) & 63 when 0 then 'eager' when 1 then 'willing' else 'unwilling' end
  from person, paper order by 1, 2;
analyze person, reviewer, paper, bid;
SQL

call 409 POST /papers --json '{"title":"One too many"}'
call 409 POST /reviewers --json '{"email":"one@too.many","load_cap":1}'

sql > history.json <<'SQL'
select json_build_object('papers', json_agg(json_build_object('authors', authors[k:k + 8] || (
  'r' || (id * 9 + k) % 999 + 1 || '@u' || (id * 9 + k) % 999 + 1 || '.edu'))))
from paper, generate_series(1, 81, 10) k
SQL
call 204 POST /history --json @history.json

call 202 POST /runs
for _ in $(seq 600); do
  call 200 GET /runs/1 > /dev/null
  grep -q '"running"' reply || break
  sleep 1
done
cat reply; echo
grep -q '"status":"done".*"assigned":1666,"unassigned":334' reply

call 200 GET /assignments.csv
[ "$(wc -l < reply)" = 2001 ]
call 200 GET /assignments
call 200 GET /bids

# Every paper is set again by hand, to the reviewers that it has.
sql > all.json <<'SQL'
select json_build_object('papers', json_agg(json_build_object(
  'paper_id', id, 'reviewers', array(select reviewer from assignment where paper_id = paper.id))))
from paper
SQL
call 204 PATCH /assignments --json @all.json

paper=$(sql -c "select min(paper_id) from assignment where reviewer = 'chair@workshop.org'")
call 204 PUT "/papers/$paper/conflict"
[ "$(sql -c "select unassigned_reason from paper where id = $paper")" = late_conflict ]

# A tenth of the reviewers drop out, so a repair has to search too.
for id in $(seq 100); do call 204 POST "/reviewers/$id/dropout" > /dev/null; done
call 202 POST /repairs
for _ in $(seq 600); do
  call 200 GET /runs/2 > /dev/null
  grep -q '"running"' reply || break
  sleep 1
done
cat reply; echo
grep -q '"status":"done".*"assigned":1500,"unassigned":500' reply
call 200 GET /runs/2/changes

# The database checks an import against every assignment, so import it again now that there are some.
call 204 DELETE /history
call 204 POST /history --json @history.json
call 204 POST /history/submissions

# Every reviewer declares a conflict with one of the chair's papers, which is then submitted again.
sql -c "update paper set submitter_id = member_id from person where id = $paper and address = 'chair@workshop.org'"
sql -c "insert into declaration select address, $paper from reviewer on conflict do nothing"
call 204 DELETE "/papers/$paper"
call 201 POST /papers --json '{"title":"Once more"}'
[ "$(sql -c "select count(*) from declaration")" = 1000 ]
grep VmHWM "/proc/$server/status" || true

#!/bin/sh
# Takes the built server through a workshop that needs the most memory that authors can make it:
# 2,000 papers of 101 authors each, with every text and address as long as it may be. Every route
# that reads papers has to work. slow/largest.sh has the most reviewers and bids.
# The rows are put straight into the database, to save time.
set -e

CHAIR_EMAIL=chair@workshop.org CHAIR_PASSWORD='a long password' SMTP=log MAIL_FROM=papers@workshop.org \
  "$PROGRAM" > server.log 2>&1 &
server=$!
trap 'kill $server; wait $server' EXIT
curl -sf --retry 30 --retry-connrefused --retry-delay 1 "$URL/healthz" > /dev/null

token=$(curl -sf "$URL/login" --json '{"email":"chair@workshop.org","password":"a long password"}' |
  sed 's/.*"token":"\([^"]*\)".*/\1/')

# call STATUS METHOD PATH [CURL'S ARGUMENTS] leaves the body in the file reply.
call() {
  status=$1 method=$2 path=$3
  shift 3
  got=$(curl -s -o reply -w '%{http_code} %{time_total}' -H "Authorization: Bearer $token" \
    -X "$method" "$URL$path" "$@")
  echo "$method $path: $got s"
  [ "${got% *}" = "$status" ] || { cat reply; tail -5 server.log; exit 1; }
}

sql() { psql "$DATABASE_URL" -qAt -v ON_ERROR_STOP=1 "$@"; }

# An address's domain is kept twice in memory, so the longest domain costs the most.
sql <<'SQL'
create function longest(n int) returns text language sql as $$
  select 'a@' || repeat(repeat('d', 63) || '.', 3) || lpad(n::text, 56, 'd') || '.edu'
$$;
insert into paper (submitter_id, title, abstract, authors)
  select member_id, repeat(U&'\+01D6FC', 500), repeat(U&'\+01D6FC', 10000),
    array(select longest(p * 101 + a) from generate_series(0, 100) a)
  from person, generate_series(1, 2000) p;
insert into st_member (id, name, login_name, stamp)
  select 'm' || i, longest(-i), longest(-i), '' from generate_series(1, 9) i;
insert into person select id, name from st_member where role = 0;
insert into reviewer (address, load_cap) select address, 600 from person;
SQL

call 200 GET /papers
call 200 GET /bids

call 202 POST /runs
for _ in $(seq 300); do
  call 200 GET /runs/1 > /dev/null
  grep -q '"running"' reply || break
  sleep 1
done
grep -q '"status":"done".*"assigned":2000,"unassigned":0' reply

# Every paper is set again by hand, to the reviewers that it has.
sql > all.json <<'SQL'
select json_build_object('papers', json_agg(json_build_object(
  'paper_id', id, 'reviewers', array(select reviewer from assignment where paper_id = paper.id))))
from paper
SQL
call 204 PATCH /assignments --json @all.json

is_released() { [ "$(sql -c "select unassigned_reason from paper where id = $1")" = late_conflict ]; }

# A reviewer declares a conflict with twelve of their papers at once, which mustn't add to the
# server's peak memory as twelve plans would.
papers=$(sql -c "select paper_id from assignment where reviewer = 'chair@workshop.org' limit 12")
peak_kb() { awk '/VmHWM/ { print $2 }' "/proc/$server/status"; }
before=$(peak_kb) callers=
for paper in $papers; do
  call 204 PUT "/papers/$paper/conflict" &
  callers="$callers $!"
done
for caller in $callers; do wait "$caller"; done
for paper in $papers; do is_released "$paper"; done
echo "peak memory: $before KB before the declarations, and $(peak_kb) KB after"
[ "$(peak_kb)" -lt $((before + 100000)) ]

# A paper is corrected to the longest texts, and to coauthors of whom the last is its reviewer.
paper=$(sql -c "select min(paper_id) from assignment")
sql > correction.json <<SQL
select json_build_object('title', repeat(U&'\\+01D6FD', 500), 'abstract', repeat(U&'\\+01D6FD', 10000),
  'coauthors', authors[3:] || (select min(reviewer) from assignment where paper_id = paper.id))
from paper where id = $paper
SQL
call 204 PATCH "/papers/$paper" --json @correction.json
is_released "$paper"

# This is 4 MB of history, in which one paper's authors have all written with its reviewers.
paper=$(sql -c "select max(paper_id) from assignment")
sql > history.json <<SQL
select json_build_object('papers', json_agg(json_build_object('authors', authors || array(
  select reviewer from assignment where paper_id = paper.id and paper.id = $paper))))
from paper where id between $paper - 157 and $paper
SQL
call 204 POST /history --json @history.json
is_released "$paper"

# Every reviewer drops out and three new ones take over, which makes the longest changes.
for id in $(seq 10); do call 204 POST "/reviewers/$id/dropout"; done
call 200 GET /assignments
sql <<'SQL'
insert into st_member (id, name, login_name, stamp)
  select 'new' || i, longest(-i), longest(-i), '' from generate_series(11, 13) i;
insert into person select id, name from st_member where id like 'new%';
insert into reviewer (address, load_cap) select address, 2000 from person where member_id like 'new%';
SQL
call 202 POST /repairs
for _ in $(seq 300); do
  call 200 GET /runs/2 > /dev/null
  grep -q '"running"' reply || break
  sleep 1
done
grep -q '"status":"done".*"assigned":2000,"unassigned":0' reply
call 200 GET /runs/2/changes
[ "$(grep -o @ reply | wc -l)" = 12000 ]

call 200 GET /assignments
[ "$(grep -o '"paper_id"' reply | wc -l)" = 2000 ]

call 200 GET /assignments.csv
[ "$(wc -l < reply)" = 2001 ]

# The submissions make 50 MB of history. With a reviewer on each, the plan has to hold it all too.
sql <<'SQL'
begin;
delete from assignment;
update paper set unassigned_reason = 'cleared_by_chair', authors[1] = 'chair@workshop.org';
commit;
SQL
call 204 DELETE /history
for _ in 1 2; do
  call 204 POST /history/submissions
  [ "$(sql -c "select count(*) from past_author")" = 202000 ]
done
call 200 GET /bids
echo "peak memory: $(peak_kb) KB"

#!/bin/sh
# Repairs a table of 2,000 papers and 1,000 reviewers with the built server, after ten dropouts.
# With the argument `short`, it goes on to a table that's all holes, for which reviewers run short.
# The rows are put straight into the database, to save time.
set -e

CHAIR_EMAIL=chair@workshop.org CHAIR_PASSWORD='a long password' SMTP=log MAIL_FROM=papers@workshop.org \
  "$PROGRAM" > server.log 2>&1 &
server=$!
trap 'kill $server; wait $server' EXIT
curl -sf --retry 30 --retry-connrefused --retry-delay 1 "$URL/healthz" > /dev/null

token=$(curl -sf "$URL/login" --json '{"email":"chair@workshop.org","password":"a long password"}' |
  sed 's/.*"token":"\([^"]*\)".*/\1/')

# call STATUS METHOD PATH [CURL'S ARGUMENTS] leaves the body in the file reply.
call() {
  status=$1 method=$2 path=$3
  shift 3
  got=$(curl -s -o reply -w '%{http_code} %{time_total}' -H "Authorization: Bearer $token" \
    -X "$method" "$URL$path" "$@")
  echo "$method $path: $got s"
  [ "${got% *}" = "$status" ] || { cat reply; tail -5 server.log; exit 1; }
}

sql() { psql "$DATABASE_URL" -qAt -v ON_ERROR_STOP=1 "$@"; }

# is QUERY ANSWER
is() { got=$(sql -c "$1") && [ "$got" = "$2" ] || { echo "$1: $got, and not $2"; exit 1; }; }

# run ROUTE ID leaves the run in the file reply.
run() {
  call 202 POST "$1"
  for _ in $(seq 1500); do
    call 200 GET "/runs/$2" > /dev/null
    grep -q '"running"' reply || break
    sleep 0.2
  done
  cat reply; echo
}

sql <<'SQL'
insert into st_member (id, name, login_name, stamp)
  select 'm' || i, 'r' || i || '@u' || i || '.edu', 'r' || i || '@u' || i || '.edu', '' from generate_series(1, 1000) i;
insert into person select id, name from st_member where role = 0;
insert into reviewer (address, load_cap) select address, 8 from person where address like 'r%';
insert into paper (submitter_id, title, abstract, authors)
  select member_id, 'On Flows', '', array[address] from person, generate_series(1, 2000) where address like 'chair%';
insert into bid
  select address, paper.id, (array['eager', 'willing', 'unwilling'])[1 + abs(hashtext(paper.id || address)) % 3]
  from reviewer, paper where hashtext(address || paper.id) & 63 = 0;
SQL

run /runs 1
grep -q '"status":"done".*"assigned":2000,' reply
sql -c "create table was as select * from assignment"

for id in $(seq 10); do call 204 POST "/reviewers/$id/dropout"; done
freed=$(sql -c "select count(*) from was join reviewer on address = was.reviewer where load_cap = 0")
[ "$freed" -gt 10 ]

run /repairs 2
grep -q '"status":"done".*"assigned":2000,"unassigned":0,.*"is_best":true' reply
is "select count(*) from (table was except table assignment) lost" "$freed"
is "select count(*) from assignment join reviewer on address = assignment.reviewer where load_cap = 0" 0
call 200 GET /runs/2/changes
[ "$(grep -o '"added":[^]]*' reply | grep -o @ | wc -l)" = "$freed" ]

[ "$1" = short ] || exit 0

# Reviewer 1 has a seat on every paper, and drops out. Each of the others has four papers, and room
# for no more. Two thirds of the papers can then be covered, each by two old members and a third
# from a paper that's left out.
sql <<'SQL'
begin;
update reviewer set load_cap = case when id = 1 then 2000 else 4 end;
delete from assignment;
insert into assignment
  select paper.id, address from paper, unnest(array[1, 2 + paper.id % 999, 2 + (paper.id + 1 + paper.id / 1000 * 30) % 999]) seat
    join reviewer on reviewer.id = seat
  where paper.id <= 1998;
delete from paper where id > 1998;
commit;
SQL
call 204 POST /reviewers/1/dropout
call 200 GET /assignments
[ "$(grep -o '"reviewer_left"' reply | wc -l)" = 1998 ]

run /repairs 3
grep -q '"status":"done".*"assigned":1332,"unassigned":666' reply
call 200 GET /runs/3/changes
[ "$(grep -o '"added":[^]]*' reply | grep -o @ | wc -l)" = 1332 ]

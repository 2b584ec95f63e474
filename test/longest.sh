#!/bin/sh
# Sends the built server's routes a workshop that takes the most memory that authors can make it:
# 2,000 papers of 101 authors each, with every text and address as long as it may be.
# The rows are put straight into the database, to save time.
set -e

CHAIR_EMAIL=chair@workshop.org CHAIR_PASSWORD='a long password' SMTP=log MAIL_FROM=papers@workshop.org \
  "$PROGRAM" > server.log 2>&1 &
server=$!
trap 'kill $server; wait $server' EXIT
curl -sf --retry 30 --retry-connrefused --retry-delay 1 "$URL/healthz" > /dev/null

token=$(curl -sf "$URL/login" --json '{"email":"chair@workshop.org","password":"a long password"}' |
  sed 's/.*"token":"\([^"]*\)".*/\1/')

# call STATUS METHOD PATH [CURL'S ARGUMENTS] leaves the body in the file reply.
call() {
  status=$1 method=$2 path=$3
  shift 3
  got=$(curl -s -o reply -w '%{http_code} %{time_total}' -H "Authorization: Bearer $token" \
    -X "$method" "$URL$path" "$@")
  echo "$method $path: $got s"
  [ "${got% *}" = "$status" ] || { cat reply; tail -5 server.log; exit 1; }
}

sql() { psql "$DATABASE_URL" -qAt -v ON_ERROR_STOP=1 "$@"; }

# An address's domain is kept twice in memory, so the longest domain costs the most.
sql <<'SQL'
create function longest(n int) returns text language sql as $$
  select 'a@' || repeat(repeat('d', 63) || '.', 3) || lpad(n::text, 56, 'd') || '.edu'
$$;
insert into paper (submitter_id, title, abstract, authors)
  select member_id, repeat(U&'\+01D6FC', 500), repeat(U&'\+01D6FC', 10000),
    array(select longest(p * 101 + a) from generate_series(0, 100) a)
  from person, generate_series(1, 2000) p;
SQL

call 200 GET /assignments.csv
[ "$(wc -l < reply)" = 2001 ]

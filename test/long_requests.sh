#!/bin/sh
# Sends the built server nearly the longest text that fits in a request, and fails if the reply is
# slow. It should take a few milliseconds.
set -eu
export ADMIN_EMAIL=foreman@example.com ADMIN_PASSWORD=a-long-password
timeout 120 "$PROGRAM" 2> server.log &
server=$!
trap 'kill $server' EXIT

# Sends its input as an export's arguments, and prints the status, which is 000 if there's no reply.
call() {
  curl -s -o reply -w '%{http_code}' --max-time 5 -b cookies -c cookies -H "origin: $URL" \
    -H 'content-type: application/json' --data-binary @- "$URL/_calls/$1" || true
}

curl -s -o reply --retry 30 --retry-delay 1 --retry-connrefused "$URL/healthz"
echo "{\"email\":\"$ADMIN_EMAIL\",\"password\":\"$ADMIN_PASSWORD\"}" | call account/sign_in > status

words=$(seq -s ' ' 100000 350000)
status=$(echo "{\"skill_id\":\"\",\"search\":\"$words\",\"number\":1}" | call handbook/page)
[ "$status" = 200 ] || { echo "a long search of the handbook got $status"; exit 1; }

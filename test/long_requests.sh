#!/bin/sh
# Fills each email address, and each text that a query takes, with nearly the most that fits in a
# request, and fails if the built server is slow to reply. Each should take a few milliseconds.
set -eu
export ADMIN_EMAIL=foreman@example.com ADMIN_PASSWORD=a-long-password SMTP=log
timeout 120 "$PROGRAM" 2> server.log &
server=$!
trap 'kill $server' EXIT

# Sends its input as an export's arguments, and prints the status, which is 000 if there's no reply.
call() {
  curl -s -o reply -w '%{http_code}' --max-time 5 -b cookies -c cookies -H "origin: $URL" \
    -H 'content-type: application/json' -H 'expect:' --data-binary @- "$URL/_calls/$1" || true
}

curl -s -o reply --retry 30 --retry-delay 1 --retry-connrefused "$URL/healthz"
echo "{\"email\":\"$ADMIN_EMAIL\",\"password\":\"$ADMIN_PASSWORD\"}" | call account/sign_in > status

# Its parts all differ, whether it's split as a search, a filter or a sort order.
long=$(seq -s , -f 'skill:%.0f x' 100000 220000)
failed=0
while read -r expected name arguments; do
  status=$(printf "$arguments" "$long" | call "$name")
  [ "$status" = "$expected" ] || { echo "$name $arguments got $status, not $expected"; failed=1; }
done <<'END'
200 board/page {"query":{"search":"%s"}}
400 board/page {"query":{"filter":"%s"}}
400 board/page {"query":{"sort":"%s"}}
200 handbook/page {"skill_id":"","search":"%s","number":1}
200 handbook/page {"skill_id":"%s","search":"","number":1}
404 threads/get {"id":"%s"}
200 timeline/get {"what_if":{"person_id":"%s","last_day":null}}
200 careers/fallout {"person_id":"%s","typed":{}}
200 careers/fallout {"person_id":"","typed":{"skills":["%s"]}}
200 people/fallout_of_disabling {"id":"%s"}
200 timeline/invitees {"what_if":{"person_id":"%s","last_day":null}}
400 people/invite {"name":"Karl","email":"karl@ü%s","role":"veteran"}
400 account/join {"name":"Karl","email":"karl@ü%s","password":"a-long-password"}
400 account/sign_in {"email":"karl@ü%s","password":"a-long-password"}
200 reset/send_link {"email":"karl@ü%s"}
END
exit $failed

#!/bin/sh
# Runs the restart example as a real process, for what the fakes in demo/restart.tests can't show.
set -eu
folder=$(mktemp -d)
trap 'rm -rf "$folder"' EXIT
stet build demo/restart.stet --dev -o "$folder/restart"
cd "$folder"

# On a full device no notice goes out, so each party is still recorded with their first date. The
# exit code is for the lost output.
code=0
./restart > /dev/full || code=$?
test $code = 101
grep -F '"dates":{"Trial":"2027-03-23","Sentencing":"2027-04-01"}' listing.json
grep -F '[["Trial","Crown"],"2027-03-08"],[["Trial","Defence"],"2027-03-08"]' listing.json
grep -F '[["Sentencing","Probation"],"2027-03-15"]' listing.json

# With its output on a full pipe, a listing saves its adjournment and then waits to send a notice.
rm listing.json
mkfifo pipe
exec 3<> pipe
dd if=/dev/zero of=pipe bs=4096 oflag=nonblock 2> /dev/null || true
./restart > pipe 3>&- &
first=$!
trap 'kill -KILL $first; rm -rf "$folder"' EXIT
timeout 60 sh -c 'until grep -qs 2027-03-22 listing.json; do sleep 0.1; done'

# Meanwhile another program is refused, and saves and sends nothing.
cp listing.json before.json
code=0
./restart > printed 2> logged || code=$?
test $code = 1
grep 'the records are in use' logged
test ! -s printed
cmp before.json listing.json

# Once the first is killed, it keeps nobody out.
kill -KILL $first
trap 'rm -rf "$folder"' EXIT
wait $first || true
./restart

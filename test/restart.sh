#!/bin/sh
# Runs the restart example as a real process, for what the fakes in demo/restart.tests can't show.
set -eu
folder=$(mktemp -d)
trap 'rm -rf "$folder"' EXIT
stet build demo/restart.stet --dev -o "$folder/restart"
cd "$folder"

# On a full device no notice goes out, so each party is still recorded with their first date. The
# exit code is for the lost output.
code=0
./restart > /dev/full || code=$?
test $code = 101
grep -F '"dates":{"Trial":"2027-03-23","Sentencing":"2027-04-01"}' listing.json
grep -F '[["Trial","Crown"],"2027-03-08"],[["Trial","Defence"],"2027-03-08"]' listing.json
grep -F '[["Sentencing","Probation"],"2027-03-15"]' listing.json

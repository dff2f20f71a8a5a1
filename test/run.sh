#!/bin/sh
# Runs the built program, $PROGRAM, against the stand-in operator, with real files and signals.
set -eu
. "$(dirname "$0")/helpers.sh"
export ALARM_URL="$OPERATOR_URL/alarms"

# Whether the alarms have had this many lines that match this pattern.
alarms_have() { [ "$(grep -c -- "$2" alarms)" = "$1" ]; }

python3 "$demo/grid_operator.py" "$PORT" 300 > alarms &
operator=$!
start_keeper --gather 0s --warn 48h
trap 'kill $operator $keeper 2> /dev/null || true' EXIT

wait_for status_has 'WARNING: reading trades'
wait_for alarms_have 1 'reading trades is failing'
python3 "$demo/sample_trades.py" > trades.csv
wait_for status_has 'to fix: rejected (over 500 MW)'
wait_for status_has '20 agreed, 0 pending, 1 to fix'
wait_for alarms_have 1 'GAMMA .* is at risk'
if "$PROGRAM" run --trades trades.csv --state state 2> refused; then exit 1; fi
grep -q 'another keeper' refused

# The next keeper carries on with the numbers, and follows a file that's replaced by a rename.
kill -KILL $keeper
wait_for status_has "the keeper isn't running"
start_keeper --gather 0s --warn 48h
sleep 3
sed 's/,900$/,90/' trades.csv > trades.new
mv trades.new trades.csv
wait_for status_has 'versions: 1 partly rejected, 2 accepted'
wait_for status_has '21 agreed, 0 pending, 0 to fix, 0 too late'
grep -q 'sent the reminder to BETA' log
wait_for alarms_have 1 'GAMMA .* is agreed'
"$PROGRAM" risks --state state

# A large book is appended.
day=$(first_day < trades.csv)
large_book "$day" >> trades.csv
wait_for status_has '12821 agreed, 0 pending'

# All of it is then rejected, which takes 13 alarms to tell.
seq 0 199 | awk -v day="$day" \
  '{ print "X" $1 ",P" $1 ",buy," day "T04:00:00Z," day "T20:00:00Z,900" }' >> trades.csv
wait_for alarms_have 12800 ': P.* is at risk'
code=0
"$PROGRAM" risks --state state > shown || code=$?
[ $code = 3 ]
grep -qF 'at risk: 12800 (2880000 MWh); missed: 0 (0 MWh)' shown

kill -TERM $keeper
wait $keeper

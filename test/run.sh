#!/bin/sh
# Runs the built program, $PROGRAM, against the stand-in operator, with real files and signals.
set -eu
demo=$(dirname "$0")/../demo
export OPERATOR_URL="http://127.0.0.1:$PORT"
export ALARM_URL="$OPERATOR_URL/alarms"

# Waits up to a minute for the status to have this text.
wait_for() {
  for _ in $(seq 300); do
    "$PROGRAM" status --state state > shown 2>&1 || true
    if grep -qF -- "$1" shown; then return; fi
    sleep 0.2
  done
  echo "the status never said '$1':"
  cat shown log
  exit 1
}

# Waits up to a minute for the alarms to have had this many lines with this pattern.
wait_for_alarms() {
  for _ in $(seq 300); do
    if [ "$(grep -c -- "$2" alarms)" = "$1" ]; then return; fi
    sleep 0.2
  done
  echo "the alarms never had '$2' $1 times:"
  tail alarms log
  exit 1
}

start_keeper() {
  "$PROGRAM" run --trades trades.csv --state state --gather 0s --warn 48h 2>> log &
  keeper=$!
}

python3 "$demo/grid_operator.py" "$PORT" 300 > alarms &
operator=$!
start_keeper
trap 'kill $operator $keeper 2> /dev/null || true' EXIT

wait_for 'WARNING: reading trades'
wait_for_alarms 1 'reading trades is failing'
python3 "$demo/sample_trades.py" > trades.csv
wait_for 'to fix: rejected (over 500 MW)'
wait_for '20 agreed, 0 pending, 1 to fix'
wait_for_alarms 1 'GAMMA .* is at risk'
if "$PROGRAM" run --trades trades.csv --state state 2> refused; then exit 1; fi
grep -q 'another keeper' refused

# The next keeper carries on with the numbers, and follows a file that's replaced by a rename.
kill -KILL $keeper
wait_for "the keeper isn't running"
start_keeper
sleep 3
sed 's/,900$/,90/' trades.csv > trades.new
mv trades.new trades.csv
wait_for 'versions: 1 partly rejected, 2 accepted'
wait_for '21 agreed, 0 pending, 0 to fix, 0 too late'
grep -q 'sent the reminder to BETA' log
wait_for_alarms 1 'GAMMA .* is agreed'
"$PROGRAM" risks --state state

# A large book has 100,000 trades with 200 partners, for 64 quarter hours each.
day=$(sed -n 2p trades.csv | cut -d, -f4 | cut -c1-10)
seq 100000 | awk -v day="$day" \
  '{ print $1 ",P" $1 % 200 ",buy," day "T04:00:00Z," day "T20:00:00Z,0.1" }' >> trades.csv
wait_for '12821 agreed, 0 pending'

# All of it is then rejected, which takes 13 alarms to tell.
seq 0 199 | awk -v day="$day" \
  '{ print "X" $1 ",P" $1 ",buy," day "T04:00:00Z," day "T20:00:00Z,900" }' >> trades.csv
wait_for_alarms 12800 ': P.* is at risk'
code=0
"$PROGRAM" risks --state state > shown || code=$?
[ $code = 3 ]
grep -qF 'at risk: 12800 (2880000 MWh); missed: 0 (0 MWh)' shown

kill -TERM $keeper
wait $keeper

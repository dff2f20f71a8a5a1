#!/bin/sh
# Runs the built program, $PROGRAM, against a stand-in operator that ignores the first two versions.
set -eu
demo=$(dirname "$0")/../demo
export OPERATOR_URL="http://127.0.0.1:$PORT"

# Waits up to a minute for the day's status to match this pattern.
wait_for() {
  for _ in $(seq 300); do
    "$PROGRAM" status --state state --day "$day" > shown 2>&1 || true
    if grep -q -- "$1" shown; then return; fi
    sleep 0.2
  done
  echo "the status never said '$1':"
  head shown log
  exit 1
}

start_keeper() {
  "$PROGRAM" run --trades trades.csv --state state --resend 10s 2>> log &
  keeper=$!
}

# The book has 100,000 trades with 200 partners, for 64 of tomorrow's quarter hours each.
day=$(python3 "$demo/sample_trades.py" | sed -n 2p | cut -d, -f4 | cut -c1-10)
echo 'id,partner,side,start,end,mw' > trades.csv
seq 100000 | awk -v day="$day" \
  '{ print $1 ",P" $1 % 200 ",buy," day "T04:00:00Z," day "T20:00:00Z,0.1" }' >> trades.csv

python3 "$demo/grid_operator.py" "$PORT" 200 2 &
operator=$!
start_keeper
trap 'kill $operator $keeper 2> /dev/null || true' EXIT

# The next keeper knows that version 2 is a repeat, and repeats it in turn.
wait_for '^versions: 1-2 unanswered$'
kill -KILL $keeper
wait $keeper || true
start_keeper
wait_for '^versions: 1-3 accepted'
wait_for '12800 agreed, 0 pending'

kill -TERM $keeper
wait $keeper

#!/bin/sh
# Runs the built program, $PROGRAM, against a stand-in operator that ignores the first two versions.
set -eu
. "$(dirname "$0")/helpers.sh"

echo 'id,partner,side,start,end,mw' > trades.csv
large_book "$(python3 "$demo/sample_trades.py" | first_day)" >> trades.csv

python3 "$demo/grid_operator.py" "$PORT" 200 2 &
operator=$!
start_keeper --resend 10s
trap 'kill $operator $keeper 2> /dev/null || true' EXIT

# The next keeper knows that version 2 is a repeat, and repeats it in turn.
wait_for status_has '^versions: 1-2 unanswered$'
kill -KILL $keeper
wait $keeper || true
start_keeper --resend 10s
wait_for status_has '^versions: 1-3 accepted'
wait_for status_has '12800 agreed, 0 pending'

kill -TERM $keeper
wait $keeper

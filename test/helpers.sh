# What the scripts share. Each runs the built program, $PROGRAM, in an empty folder.
demo=$(dirname "$0")/../demo
export OPERATOR_URL="http://127.0.0.1:$PORT"

# Starts a keeper with these options, and leaves its process id in $keeper.
start_keeper() {
  "$PROGRAM" run --trades trades.csv --state state "$@" 2>> log &
  keeper=$!
}

# Waits up to a minute for this command to succeed.
wait_for() {
  for _ in $(seq 300); do
    if "$@"; then return; fi
    sleep 0.2
  done
  echo "this never came true: $*"
  tail -n 30 shown alarms log
  exit 1
}

# Whether the status has a line that matches this pattern.
status_has() {
  "$PROGRAM" status --state state > shown 2>&1 || true
  grep -q -- "$1" shown
}

# Prints the day of the first trade in the trade file that's on standard input.
first_day() { sed -n 2p | cut -d, -f4 | cut -c1-10; }

# Prints 100,000 trades with 200 partners, for 64 of this day's quarter hours each.
large_book() {
  seq 100000 | awk -v day="$1" \
    '{ print $1 ",P" $1 % 200 ",buy," day "T04:00:00Z," day "T20:00:00Z,0.1" }'
}

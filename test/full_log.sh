#!/usr/bin/env bash
# Fills the built server's log with nine draws of the largest pool. The last of them is refused when
# it's sent again, though it went through. A second server is kept out of the folder meanwhile.
set -eu

serve() { exec "$PROGRAM" serve --listen "127.0.0.1:$1" --data "$2" --seed spring --zone UTC; }
check() { [ "$1" = "$2" ] || { echo "expected ${2:0:200}, but got ${1:0:200}" >&2; exit 1; }; }
ask() { echo "$1" >&3; timeout 60 head -n 1 <&3; }

mkfifo ready
serve "$PORT" data > ready &
server=$!
trap 'kill "$server"; wait "$server"' EXIT
exec 4< ready
read -r -t 60 <&4
exec 3<>"/dev/tcp/127.0.0.1/$PORT"

check "$( (serve $((PORT + 1)) data) 2> /dev/null || echo $?)" 3
check "$( (DATA_THERE=1 serve $((PORT + 1)) mistyped) 2> /dev/null || echo $?)" 2
[ ! -e mistyped ]
check "$(ask SEED)" "OK spring"

for ((first = 1; first < 100000; first += 5000)); do
  check "$(ask "SUMMON $(seq -s ' ' $first $((first + 4999)))")" OK
done

for round in {1..9}; do
  [ "$round" = 1 ] || check "$(ask "CLOSE all-$((round - 1))")" OK
  drawn=$(ask "DRAW all-$round 100000")
  check "$(tr ' ' '\n' <<< "$drawn" | sort -n)" "$(echo OK; seq 100000)"
done

check "$(ask "DRAW all-9 100000")" "ERR log-full"
check "$(ask "CLOSE all-9")" "ERR log-full"
check "$(ask "PANEL all-9")" "OK open ${drawn#OK }"
check "$(ask AVAILABLE)" "OK 0"

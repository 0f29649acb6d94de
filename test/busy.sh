#!/usr/bin/env bash
# Fills the built server with clerks, by allowing it few files. The next clerk is told so, and that
# clerk's request isn't run.
set -eu

mkfifo ready
(ulimit -n 64; exec "$PROGRAM" serve --listen "127.0.0.1:$PORT" --data data --seed s --zone UTC) > ready &
server=$!
trap 'kill "$server"; wait "$server"' EXIT
exec 3< ready
read -r -t 60 <&3

ask() { echo "$2" >&"$1"; read -r -t 60 reply <&"$1"; }
check() { [ "$reply" = "$1" ] || { echo "expected $1, but got $reply" >&2; exit 1; }; }

exec {first}<>"/dev/tcp/127.0.0.1/$PORT"
ask "$first" AVAILABLE
for ((admitted = 0; admitted < 64; admitted++)); do
  exec {clerk}<>"/dev/tcp/127.0.0.1/$PORT"
  ask "$clerk" "SUMMON J$admitted"
  [ "$reply" = OK ] || break
done

check "ERR busy"
ask "$first" AVAILABLE
check "OK $admitted"

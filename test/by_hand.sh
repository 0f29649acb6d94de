#!/usr/bin/env bash
# Types README.md's commands into a shell, as a challenger would, with other seeds. They have to
# give the built server's panels, whichever characters the seed has.
set -eu

readme=$(dirname "$0")/../README.md

# Prints what README.md's example that has the text $1 gives, with the seed $2 in place of spring.
try_example() {
  local typed
  typed=$(awk -v RS= -v text="$1" '/^    \$ / && index($0, text)' "$readme" |
    tac | sed -n '/^    \$ /,$ { s/^    \(\$ \)\{0,1\}//; p }' | tac)

  # At a terminal, the shell also expands an exclamation mark.
  printf '%s\n' 'set -H -o history' "${typed//spring/"$2"}" | HISTFILE= bash | paste -s -d ' '
}

check() { [ "$1" = "$2" ] || { echo "with the seed $seed, expected $2, but got $1" >&2; exit 1; }; }

ask() { echo "$1" >&3; read -r -t 60 reply <&3; }

# Starts a term with $seed, and makes a first and a third draw from the same jurors as README.md's.
compare_with_server() {
  rm -rf data
  "$PROGRAM" serve --listen "127.0.0.1:$PORT" --data data --seed="$seed" --zone UTC > ready &
  server=$!
  exec 4< ready
  read -r -t 60 <&4
  exec 3<>"/dev/tcp/127.0.0.1/$PORT"

  ask SEED
  check "$reply" "OK $seed"
  ask "SUMMON A B C D E F G H"
  ask "DRAW lee 3"
  check "OK $(try_example 'in A B C D E F G H;' "$seed")" "$reply"

  for request in "CLOSE lee" "DRAW all 8" "EXCUSE all D F G H" "DRAW cho 2"; do ask "$request"; done
  check "OK $(try_example 'in D F G H;' "$seed")" "$reply"

  report=$(try_example 'main replay' "$seed")
  check "MATCH${report##* MATCH}" "MATCH: 3 panels from 6 requests"

  kill "$server"
  wait "$server"
  server=
}

server=
trap '[ -z "$server" ] || kill "$server"' EXIT
mkfifo ready
mkdir tmp
ln -s "$PROGRAM" tmp/main

all=
for code in {33..126}; do
  printf -v c "\\$(printf %o "$code")"
  all+=$c
  for seed in "$c" "${c}n$c$c"; do compare_with_server; done
done

longest=$all$all${all:0:68}
for seed in "$longest" '$(false)' '{a,b}' '--help'; do compare_with_server; done

while read -r seed panel; do
  check "$(try_example 'in A B C D E F G H;' "$seed")" "$panel"
done <<'END'
spring G C B
50%off H B C
a'b"$c\n%s`! B A H
END

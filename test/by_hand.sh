#!/usr/bin/env bash
# Types README.md's commands into a shell, as a challenger would, with other seeds.
set -eu

readme=$(dirname "$0")/../README.md

# Prints what README.md's example that has the text $1 gives, with the seed $2 in place of spring.
try_example() {
  local typed
  typed=$(awk -v RS= -v text="$1" '/^    \$ / && index($0, text)' "$readme" |
    tac | sed -n '/^    \$ /,$ { s/^    \(\$ \)\{0,1\}//; p }' | tac)

  # At a terminal, the shell also expands an exclamation mark.
  printf '%s\n' 'set -H -o history' "${typed//spring/"$2"}" | HISTFILE= bash | paste -s -d ' '
}

check() { [ "$1" = "$2" ] || { echo "with the seed $seed, expected $2, but got $1" >&2; exit 1; }; }

while read -r seed panel; do
  check "$(try_example 'in A B C D E F G H;' "$seed")" "$panel"
done <<'END'
spring G C B
50%off H B C
a'b"$c\n%s`! B A H
END

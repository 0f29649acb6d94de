#!/usr/bin/env bash
# Types README.md's examples into a shell, in order, and expects just the replies that it shows.
set -eu

# The examples' lines, with a free port. The program is already built.
examples=$(awk -v RS= '/^    \$ /' "$(dirname "$0")/../README.md" |
  sed "s/^    //; s/7000/$PORT/; /^\$ stet build$/d")

# A line is typed if it's a command, or if `read -r seed` is waiting for it.
typed=() shown=()
while IFS= read -r line; do
  if [[ $line == '$ '* || ${previous-} == '$ read -r seed' ]]; then
    typed+=("${line#'$ '}")
  else
    shown+=("$line")
  fi
  previous=$line
done <<< "$examples"

mkdir tmp
ln -s "$PROGRAM" tmp/main

# The first command is the server, which has a terminal of its own.
mkfifo ready
bash -c "exec ${typed[0]}" > ready &
server=$!
trap 'kill "$server"; wait "$server"' EXIT
exec 4< ready
read -r -t 60 greeting <&4

diff <(printf '%s\n' "${shown[@]}") <(echo "$greeting"; printf '%s\n' "${typed[@]:1}" | timeout 60 bash)

#!/bin/sh
# Runs README.md's example against the built server, and looks for each reply that it shows.
set -eu
readme=$(dirname "$0")/../README.md
if ! command -v curl >/dev/null; then
  echo "curl isn't installed" >"$SKIP_FILE"
  exit 0
fi

blocks() { sed -n "/^\`\`\`$1\$/,/^\`\`\`\$/p" "$readme" | grep -v '^```'; }

# The answer's position is random.
either_answer() { sed 's/"answer":1/"answer":0/'; }

EDITOR_NAME=edna EDITOR_PASSWORD='a long password' "$PROGRAM" >server.log 2>&1 &
trap "kill $!; wait" EXIT
curl -s --retry 30 --retry-delay 1 --retry-connrefused "$URL/healthz" >/dev/null

blocks sh | sed "s/^url=127.0.0.1:8080\$/url=127.0.0.1:$PORT/" >example.sh
sh -e example.sh | either_answer >replies
if grep '"error"' replies; then exit 1; fi

# A reply is shown on several lines, with … for what differs each time. Either of the game's pictures
# may come last, so a line's closing marks are left off.
blocks json | either_answer | sed 's/^ *//; s/[],]*$//' | awk '{ gsub("…", "\n"); print }' >shown
test -s shown
while read -r part; do
  grep -qF -- "$part" replies || { echo "No reply has $part"; cat replies; exit 1; }
done <shown

#!/bin/sh
# A file that isn't the program's own is refused without being read, however large it is.
set -eu

# Takes the message that's expected, and then the command's arguments.
refuses() {
  message=$1
  shift
  code=0
  "$PROGRAM" "$@" 2> err || code=$?
  [ "$code" -eq 2 ] && grep -qF "$message" err || { echo "$* exited with $code"; cat err; exit 1; }
}

# This takes no space on the disk, but no machine's memory could hold it.
mkdir folder
truncate -s 1T folder/film

for command in "info FILE" "search FILE mill" "show FILE film" "unpack FILE --into out"; do
  refuses "it isn't an archive" $(echo "$command" | sed 's,FILE,folder/film,')

  # A pipe's writer is cut off long before it has finished.
  { head -c 100000000 /dev/zero 2> /dev/null && touch finished || true; } |
    refuses "it isn't an archive" $(echo "$command" | sed 's,FILE,/dev/stdin,')
  [ ! -e finished ] || { echo "$command read all of a pipe"; exit 1; }
done

echo "The old mill" > film
refuses "isn't an archive" pack film -o folder/film
"$PROGRAM" pack film -o news.pack
refuses "has other text" unpack news.pack --into folder

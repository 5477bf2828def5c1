#!/bin/sh
# A file that isn't the program's own is refused without being read, however large it is.
set -eu

# Takes the message that's expected, and then the command's arguments.
refuses() {
  message=$1
  shift
  code=0
  "$PROGRAM" "$@" 2> err || code=$?
  [ "$code" -eq 2 ] && grep -qF "$message" err || { echo "$* exited with $code"; cat err; exit 1; }
}

# This takes no space on the disk, but no machine's memory could hold it.
truncate -s 1T film
refuses "it isn't an archive" info film

#!/bin/sh
# Tries the built program, $PROGRAM, on real files. It runs in an empty folder.
set -eu

fail() {
  echo "$1"
  exit 1
}

mkdir -p news/1947
printf 'The old mill is for sale.\r\n\tMr. Smith  bid \302\243500. ' > news/1947/may.txt
printf 'caf\351 \000\377' > "news/$(printf 'caf\351').txt"
: > news/empty.txt

"$PROGRAM" pack news/1947/may.txt news/*.txt -o news.pack
"$PROGRAM" unpack news.pack --into restored
diff -r news restored/news

# An archive can come through a pipe.
cat news.pack | "$PROGRAM" show /dev/stdin news/1947/may.txt | cmp - news/1947/may.txt

# It can go out through one too, but not to a pipe whose name a newsletter could take.
for out in /dev/stdout /dev/fd/1; do
  "$PROGRAM" pack news/1947/may.txt news/*.txt -o "$out" | cmp - news.pack
done
"$PROGRAM" pack news/empty.txt -o /dev/null
mkfifo pipe
if "$PROGRAM" pack news/empty.txt -o pipe 2> err; then fail "packed to a named pipe"; fi
grep -q "isn't an archive" err

# A link that's been planted in the folder isn't followed out of it.
mkdir trap elsewhere
ln -s ../elsewhere trap/news
if "$PROGRAM" unpack news.pack --into trap 2> err; then fail "unpacked through a link"; fi
[ -z "$(ls elsewhere)" ] || fail "wrote outside the folder"

"$PROGRAM" --help | grep -q usage

# This is the name that a stopped save of k.pack leaves behind.
leftover=.k.pack.6974f102926fbe9d.saving~
mkdir stopped
echo "The newer text" > "stopped/$leftover"
echo "The older text" > stopped/k.pack
"$PROGRAM" pack "stopped/$leftover" stopped/k.pack -o stopped.pack
"$PROGRAM" unpack stopped.pack --into again
diff -r stopped again/stopped

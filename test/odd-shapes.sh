#!/bin/sh
# Large texts that are nothing like a newsletter still come back exactly, and can be searched.
set -eu
export LC_ALL=C

head -c 10000000 /dev/zero | tr '\0' a > one-word
head -c 10000000 /dev/zero | tr '\0' '\n' > blank-lines
yes a | head -n 3000000 | tr '\n' ' ' > one-line
seq 1000000 > all-different
cp "$PROGRAM" not-text

for file in one-word blank-lines one-line all-different not-text; do
  printf '.\nneedle in haystack\n' >> "$file"
  "$PROGRAM" pack "$file" -o odd.pack
  "$PROGRAM" show odd.pack "$file" | cmp - "$file"

  grep -aHnwF -C 1 'needle in' "$file" > expected
  "$PROGRAM" search odd.pack -C 1 'needle in' | cmp - expected
done

# Many long words that start alike, in files that different cores count.
seq -f 'muchthesameforalongway%.0f' 200000 > alike-1
seq -f 'muchthesameforalongway%.0f' 100000 300000 > alike-2
"$PROGRAM" pack alike-1 alike-2 -o odd.pack
"$PROGRAM" show odd.pack alike-2 | cmp - alike-2

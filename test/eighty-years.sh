#!/bin/sh
# Packs eighty years of monthly newsletters, about 25 MB, and compares searches with grep's.
set -eu
export LC_ALL=C

# A few of the made-up words are very common, and most are rare, as in real text.
awk 'BEGIN {
  srand(1947)
  split("ba che di fo gu ha ki le mo nu pa re si to wen y", syllables, " ")
  for (n = 1; n <= 60000; n++) {
    for (left = n; left > 0; left = int(left / 16)) words[n] = words[n] syllables[left % 16 + 1]
  }
  for (year = 1947; year < 2027; year++) for (month = 1; month <= 12; month++) {
    file = sprintf("%d-%02d.txt", year, month)
    for (i = 0; i < 4000; i++) {
      r = rand()
      gap = r < 0.78 ? " " : r < 0.84 ? ", " : r < 0.89 ? ". " : r < 0.99 ? "\n" : ".\n\n"
      printf "%s%s", words[int(60000 ^ rand())], gap > file
    }
    close(file)
  }
}'

"$PROGRAM" pack ./*.txt -o news.pack
STET_CORES=1 "$PROGRAM" pack ./*.txt -o one-core.pack
cmp news.pack one-core.pack
text_size=$(cat ./*.txt | wc -c)
[ $((3 * $(wc -c < news.pack))) -lt "$text_size" ] || { echo "it packed badly"; exit 1; }

"$PROGRAM" unpack news.pack --into restored
for file in *.txt; do cmp "$file" "restored/$file"; done

# It also manages where it can keep only a few files open.
(ulimit -n 100 && "$PROGRAM" unpack news.pack --into restored-slowly)
diff -r restored restored-slowly

for phrase in che y chedi bachefo "che di" "di, che" "fo che che"; do
  grep -HnwF -- "$phrase" *.txt > expected
  "$PROGRAM" search news.pack "$phrase" > found
  cmp expected found

  grep -HnwF -C 2 -- "$phrase" *.txt > expected
  "$PROGRAM" search news.pack -C 2 "$phrase" > found
  cmp expected found
done

[ "$("$PROGRAM" search news.pack --count chedi)" -eq "$(grep -owF chedi ./*.txt | wc -l)" ]

# Damage anywhere is found before anything is printed or saved, whichever core reads that part.
size=$(wc -c < news.pack)
for at in 100 100000 $((size / 2)) $((size - 30000)) $((size - 1000)); do
  cp news.pack damaged.pack
  printf 'damage' | dd of=damaged.pack bs=1 seek="$at" conv=notrunc 2> /dev/null
  for command in "search damaged.pack che" "search damaged.pack nowhere" "info damaged.pack" \
    "show damaged.pack 1950-01.txt" "unpack damaged.pack --into nothing"; do
    code=0
    "$PROGRAM" $command > found 2> /dev/null || code=$?
    [ "$code" -eq 2 ] && [ ! -s found ] && [ ! -e nothing ] ||
      { echo "$command missed the damage at $at"; exit 1; }
  done
done

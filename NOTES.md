# Notes

## Open questions
- **Should `pack` refuse to replace an archive that has newsletters which the new one lacks?** It doesn't, so `pack january.txt -o news.pack` drops the eighty years that news.pack held, with no warning. If the originals are gone, they're lost. The alternative is to refuse unless a `--replace` option is given.
- **Is an emoji's invisible style mark (U+FE0F) part of a word?** It is here, as all of Unicode's combining marks are. So "Road" isn't found in "⚠️Road closed", where `grep -w` finds it. Making it a separator changes the stored words, so it would need a new version of the format, and old archives would have to be packed again.
- **Were any newsletters saved as UTF-16 or Windows-1252?** They come back exactly, but a search finds no words in UTF-16, and gives no warning. In Windows-1252, "œ", "š" and "ž" end a word, so "ur" is found in "cœur". The alternative is for `pack` to warn about such files.
- **Will you use archives from people you don't trust?** Checksums catch accidents, but not forgery. A forged archive can give any text, and one of 2 MB can stand for a terabyte, so that reading its text takes all the memory. Preventing those would take a signature, and a limit on a newsletter's size.
- **Is a brief gap in rule 6 acceptable?** A file that someone saves under `pack`'s output name between its last look and its rename, usually under a millisecond apart, is replaced. Where the name was free, that could be closed by holding the whole archive in memory before saving it, or by letting the program edit the output's whole folder.
- **Should a phrase be found where the typist broke it across two lines, or capitalized it differently?** SPEC.md asks for the matches that a search of the original would find, so the search is exact: "village hall" finds neither "Village Hall" nor a "village" that ends one line with "hall" on the next.
- **Must a command refuse an archive that's damaged in a part that it doesn't need?** It does, by rule 5, so `show` and a search for a word that's nowhere read the whole archive. Without that they would take about half as long.
- **What is a word?** SPEC.md doesn't say. Here it's a run of letters, digits and combining marks such as accents, in any alphabet. An apostrophe, a hyphen or an underscore ends a word, so "Smith" is found in "Smith's".

## What must always hold
1. I get back exactly what I packed, with every letter, space and punctuation mark as it was.
2. A search finds the same whole-word matches as a search of the original, and shows each with its true line and line number.
3. A search never reports a match that starts inside a code.
4. No other split of the byte values would make my coded text shorter.
5. A damaged archive is refused. It never gives me wrong text, or crashes the program.
6. Packing and unpacking never overwrite one of my newsletters, and unpacking never writes outside the folder that I name.

## Other rules
- A phrase needs at least one letter, digit or combining mark. It may start or end with punctuation, which then has to be there too, so "Mr." is found in both "Mr. Smith" and "Mr.Smith".
- A phrase may have a line break in it, and then every line that its match touches is printed.
- A line is printed once however many matches it has. `--count` counts each match, even ones that overlap.
- A line ends at LF. A CR before that is kept and printed.
- Text is read as UTF-8, and any byte that isn't valid there as Latin-1. Nothing is converted, so an "é" in a phrase finds only an "é" in the same encoding.
- The coded text that the split makes shortest is the codes alone, without the vocabulary or the line counts. If several splits tie, the one with the fewest ending values is chosen.
- Words that are used equally often get the shorter codes in alphabetical order.
- A newsletter's name is its path as typed, without a leading "/", any "." part, or anything up to its last "..". `pack` refuses files whose names would clash, and doesn't look inside folders.
- Only names and text are kept, and not dates or permissions.
- `pack` replaces its output only if that's an archive or an empty file, and isn't one of its inputs. It looks when it starts, and again just before it renames the finished archive into place, when a file that has been made or emptied meanwhile is left alone too.
- `pack` also writes to a device that's named in /dev, such as /dev/stdout in a pipeline. It refuses a folder, and a pipe or a device under any other name.
- `unpack` accepts a file that's already there with the same text. It stops at one with other text, or at a link, and keeps what it has restored so far.
- `unpack` saves new files in batches, so if it's stopped or a save fails, the ones that are in place may not be the first in the archive. With more than 32 files or folders, it waits for all that anyone has written to that disk.
- A `pack` or an `unpack` that's stopped can leave hidden files whose names end in ".saving~". The next save of the same file removes them. If an archive has such files, `unpack` restores them last.
- Archives from the first version of the program can still be used. That version refuses the archives that this one packs.

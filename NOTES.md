# Notes

## Open questions
- **Should a phrase be found where the typist broke it across two lines, or capitalized it differently?** SPEC.md asks for the matches that a search of the original would find, so the search is exact: "village hall" finds neither "Village Hall" nor a "village" that ends one line with "hall" on the next.
- **What is a word?** SPEC.md doesn't say. Here it's a run of letters, digits and combining accents, in any alphabet. An apostrophe, a hyphen or an underscore ends a word, so "Smith" is found in "Smith's".

## What must always hold
1. I get back exactly what I packed, with every letter, space and punctuation mark as it was.
2. A search finds the same whole-word matches as a search of the original, and shows each with its true line and line number.
3. A search never reports a match that starts inside a code.
4. No other split of the byte values would make my coded text shorter.
5. A damaged archive is refused. It never gives me wrong text, or crashes the program.
6. Packing and unpacking never overwrite one of my newsletters, and unpacking never writes outside the folder that I name.

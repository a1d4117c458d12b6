# Notes

## Open questions
- Every upper disc is turned in the answer, so its arrow never ends up at the letter that it faces as printed, which is A, B or C. A visitor who knows that can rule out one turn of each disc. The writing on the hubs already tells the same, so I took the arrows to add nothing under rule 6. Allowing unturned discs would change the puzzles that footers give. Is that acceptable?

## Rules that must always hold
1. The answer works: in that setting, every spoke adds up to the target.
2. No other setting does, apart from turning the whole toy.
3. Each disc stays in one piece when I cut it out.
4. I can't tell a decoy by its size, beyond the slight skew that README.md describes.
5. The toy that I print and pin together is the one that was checked, and the answer sheet shows that toy.
6. The sheets that I hand to a visitor don't give the answer away, and their letters and arrows tell nothing about it.
7. On a pinned toy, following the answer's directions always reaches the one answer.

## Other rules
- A toy has 2 to 6 discs, 2 to 6 rings, 4 to 24 spokes and numbers from 0 to 99. Its answer takes one sheet, however large the toy.
- "The same range" is the range that the numbers are drawn from, so a decoy may be larger or smaller than every real number on its toy.
- A target that only equal numbers could make is refused, since every setting would then win.
- A refused target's message gives the bounds. If no target fits, it says that so many discs need a wider range or more rings. Either way, the folder is left as it was.
- After 2,000 designs without a single answer, it gives up and leaves the folder as it was.
- Disc 2 has every ring, and the discs above it step evenly in toward the hub. With many discs and few rings, some are the same size.
- Every ring of an upper disc has a gap, so each number can be brought into sight. At most half of a ring is cut, no gap is over two cells wide, and paper overhangs a gap by at most one cell.
- In the answer, every disc shows a number, every disc but the top one hides a decoy, and every disc but the base is turned from the way that it's printed.
- In a disc's cells, numbers that would read as others upside down are underlined: 6, 9, 66, 68, 86, 89, 98 and 99. A 1 has a flag, so 16, 18 and 19 aren't. All that isn't on a disc is printed upright, including the answer's totals.
- The base's rim has a red letter at the end of each spoke: A at the top as printed, then clockwise, without I and O. M, N, W and Z are underlined. The rim's words are smaller, black and farther out, and give the target.
- Each upper disc has one solid red arrow that points outward, clear of the number and the cuts. It's in the outermost ring's first cell of paper, counting clockwise from the top cell as printed.
- From the base up, the discs are yellow, blue, pink, green, purple and orange. The answer's caption for an upper disc gives its number, its color and its arrow's letter, and its pictures show the letters and arrows.
- Saving first removes `answer.svg` and `discs-1.svg` to `discs-6.svg`, and no other file, so a save that fails can lose the earlier puzzle. The answer is saved last, so a folder without it holds an unfinished set.
- Anyone who has the program can get the answer from a sheet's footer. That's how the stall replaces a lost one, so the same options have to give the same puzzle in later versions.

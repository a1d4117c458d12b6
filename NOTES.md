# Notes

## Open questions
None.

## Rules that must always hold
1. The answer makes the target on every spoke. No other setting does, apart from turning the whole toy.
2. Each disc stays in one piece when I cut it out.
3. I can't tell a decoy by its size, in a recipe that README.md calls safe. In any other, sizes tell no more than it warns of.
4. The toy that I print and pin together is the one that was checked, and the answer sheet shows that toy.
5. The sheets that I hand to a visitor don't give the answer away, and their letters and arrows tell nothing about it.
6. On a pinned toy, the directions always reach the one answer, whether I follow its answer sheet or the key's row for its number.
7. Every rule for a toy made alone holds for each toy in a stock, on a shared sheet too, and each of its discs is printed just once.
8. No two toys in a stock have the same letters, so an overheard answer solves no other toy.
9. A hint is true of the toy that it's printed on: with disc 2's arrow at that letter, the other discs can be turned to the answer. I can tell which disc it means on a pinned toy, even one that's printed in gray.
10. The same options give the same cuts, numbers and answers as in earlier versions, since a lost answer depends on it. `--hint` changes none of them.
11. Making one toy never removes or changes a finished stock.
12. A sheet prints at the same size by itself as from `toys.html`.

## Other rules

### Refusing
- A run is refused for a wrong option, for giving up, or for a finished stock in one toy's way, and the first of those that applies is reported. A refusal leaves the folder as it was. No run that's refused, or that can't save, prints anything on standard output.
- A target that only equal numbers could make is a wrong option, since every setting would then win. With five or six discs, it has to be at least 3 above the least total that a spoke could have, and at least 3 below the most, or sizes would give the decoys away.
- `--count` is at most (spokes − 1) to the power of (discs − 1).
- The message for a wrong target or count gives the bounds for that recipe. If no target fits, it says that so many discs need a wider range or more rings.
- A puzzle number has no design if 2,000 tries give none with a single answer. One toy then gives up. A stock gives up after passing over 100 numbers in a row.
- Anything named `answers-1.svg` marks a finished stock. The message says that the folder "holds a stock", and to use another. A folder inside a stock's may be used.

### Saving
- Any run that saves first removes every file that a puzzle or a stock could have, and no other: `answer.svg`, `discs-1.svg` to `discs-6.svg`, `toys-0001.svg` to `toys-1000.svg`, `toys.html`, and `answers-1.svg` to `answers-5.svg`, with any hidden part of one that a crash left. So a save that fails can lose the earlier set.
- `answer.svg` or `answers-1.svg` is removed first and saved last. So a folder with neither holds an unfinished set, which any run may replace.

### A toy
- "The same range" is the range that the numbers are drawn from, so a decoy may be larger or smaller than every real number on its toy.
- The base has no gaps. Disc 2 has every ring, and the discs above it step evenly in toward the hub. With many discs and few rings, some are the same size.
- Every ring of an upper disc has a gap, so each number and arrow can be brought into sight. At most half of a ring is cut, no gap is over two cells wide, and paper overhangs a gap by at most one cell. With four spokes, one cell can make an arm about 50 mm long.
- In the answer, every disc but the base is turned from the way that it's printed. So an arrow never ends at the letter that it faces as printed, which the owner accepts.

### The sheets
- From the base up, the discs are yellow, blue, pink, green, purple and orange.
- In a disc's cells, numbers that would read as others upside down are underlined: 6, 9, 66, 68, 86, 89, 98 and 99. A 1 has a flag, so 16, 18 and 19 aren't. All that isn't on a disc is printed upright, including the answer's totals.
- The base's rim has a red letter at the end of each spoke: A at the top as printed, then clockwise, without I and O. M, N, W and Z are underlined. The rim's words are smaller, black and farther out, and give the target.
- A hint is in the size, color and lane of the rim's other words, and clear of them even on the smallest base. It's centered a quarter turn clockwise from A, whatever the answer is. Its letter is never underlined, since the words show which way up it is.
- Each upper disc has one solid red arrow that points outward, clear of the number and the cuts. It's in the outermost ring's first cell of paper, counting clockwise from the top cell as printed.
- A toy never takes more sheets than it has discs. Its answer takes one more, whose pictures show the letters, the arrows and any hint, and whose captions give each disc's number too.
- Every footer gives the options that make its toy alone, including any `--hint`. The key's give those for the whole stock, with the first number that was tried as the seed.

### A stock
- Puzzle numbers are tried upward from `--seed`, or from a random one, and 0 follows 4294967295. A number is passed over if it has no design, or if its letters are an earlier toy's, disc for disc.
- The visitors' sheets go toy after toy, and each is headed as in "Puzzle 7: sheet 1 of 2".
- A toy's last sheet is short if its discs end at most 130 mm from the paper's top. Such toys pair off in order, and a pair's short sheets are printed as one, after both toys' other sheets. An odd toy out keeps a sheet to itself.
- A shared sheet has its dashed line across the middle, with the earlier toy above it. Each half has its own heading, directions, full-size discs and footer, clear of the line and the margins.
- `toys.html` has its own copy of the visitors' sheets, and nothing of the key. A browser prints them in order, with no blank pages and no network.
- The key has 40 toys to a page, in order, on rows that are shaded in turn. Every page heads its columns with the discs' numbers and colors, and has the directions for a pinned toy.

### The output
- Any numbers that a stock passed over are listed in the order tried. The count of sheets has a comma, as in 1,000, and puzzle numbers don't.
- With `--hint`, the line just before "Saved" is like "Hint: blue disc (2nd lowest), arrow to D", or for a stock it's "Each toy has its own hint."

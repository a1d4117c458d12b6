# Notes

## Open questions
None.

## Rules that must always hold
1. The answer works: in that setting, every spoke adds up to the target.
2. No other setting does, apart from turning the whole toy.
3. Each disc stays in one piece when I cut it out.
4. I can't tell a decoy by its size, in a recipe that README.md calls safe. In any other, sizes tell no more than it warns of.
5. The toy that I print and pin together is the one that was checked, and the answer sheet shows that toy.
6. The sheets that I hand to a visitor don't give the answer away, and their letters and arrows tell nothing about it.
7. On a pinned toy, following the answer's directions always reaches the one answer.
8. No two toys in a stock have the same letters, so an overheard answer solves no other toy.
9. Each row of the key solves the toy that bears its number, and each of its discs is printed just once.
10. Every rule for a toy made alone holds for each toy in a stock, on a shared sheet too.
11. A hint is true of the toy that it's printed on: with disc 2's arrow at that letter, the other discs can be turned to the answer. I can tell which disc it means on a pinned toy, even one that's printed in gray.
12. `--hint` changes no cut, number or answer.
13. Making one toy never removes or changes a finished stock.
14. A sheet prints at the same size by itself as from `toys.html`.
15. The same options give the same cuts, numbers and answers as in earlier versions.

## Other rules
- A toy has 2 to 6 discs, 2 to 6 rings, 4 to 24 spokes and numbers from 0 to 99. Its answer takes one sheet, however large the toy.
- "The same range" is the range that the numbers are drawn from, so a decoy may be larger or smaller than every real number on its toy.
- A target that only equal numbers could make is refused, since every setting would then win.
- A refused target's message gives the bounds. If no target fits, it says that so many discs need a wider range or more rings. Either way, the folder is left as it was.
- After 2,000 designs without a single answer, it gives up and leaves the folder as it was.
- Disc 2 has every ring, and the discs above it step evenly in toward the hub. With many discs and few rings, some are the same size.
- Every ring of an upper disc has a gap, so each number can be brought into sight. At most half of a ring is cut, no gap is over two cells wide, and paper overhangs a gap by at most one cell.
- In the answer, every disc shows a number, every disc but the top one hides a decoy, and every disc but the base is turned from the way that it's printed. So an arrow never ends at the letter that it faces as printed, which the owner accepts.
- In a disc's cells, numbers that would read as others upside down are underlined: 6, 9, 66, 68, 86, 89, 98 and 99. A 1 has a flag, so 16, 18 and 19 aren't. All that isn't on a disc is printed upright, including the answer's totals.
- The base's rim has a red letter at the end of each spoke: A at the top as printed, then clockwise, without I and O. M, N, W and Z are underlined. The rim's words are smaller, black and farther out, and give the target.
- Each upper disc has one solid red arrow that points outward, clear of the number and the cuts. It's in the outermost ring's first cell of paper, counting clockwise from the top cell as printed.
- From the base up, the discs are yellow, blue, pink, green, purple and orange. The answer's caption for an upper disc gives its number, its color and its arrow's letter, and its pictures show the letters and arrows.
- Any run that saves first removes every file that a puzzle or a stock could have, and no other: `answer.svg`, `discs-1.svg` to `discs-6.svg`, `toys-0001.svg` to `toys-1000.svg`, `toys.html`, and `answers-1.svg` to `answers-5.svg`, with any hidden part of one that a crash left. So a save that fails can lose the earlier set. `answer.svg` or `answers-1.svg` goes first and is saved last, so a folder with neither holds an unfinished set.
- A run without `--count` refuses a folder with anything named `answers-1.svg`. It prints nothing on standard output, says that the folder "holds a stock" and to use another, and leaves it as it was. A wrong option or a failed design is reported first. An unfinished stock is cleared like any other set, and a folder inside a stock's may be used.
- Anyone who has the program can get the answer from a sheet's footer. That's how the stall replaces a lost one.

## Other rules, for a stock
- `--count` is from 2 to 200, and at most (spokes − 1) to the power of (discs − 1). Any other count is a wrong option, whose message gives the bounds for that recipe.
- Puzzle numbers are tried upward from `--seed`, or from a random one, and 0 follows 4294967295. Each toy has the cuts, numbers and answer that its number gives alone.
- A number is passed over if it has no design, or if its letters are an earlier toy's, disc for disc. After passing over 100 in a row, it gives up. That and a wrong count leave the folder as it was.
- The output names the first and last toys, then any numbers that were passed over, in the order tried, and then what was saved. The count of sheets has a comma, as in 1,000, and puzzle numbers don't.
- The visitors' sheets go toy after toy. Each is headed as in "Puzzle 7: sheet 1 of 2", and its footer gives the options that make that toy alone.
- A toy's last sheet is short if its discs end at most 130 mm from the paper's top. Such toys pair off in order, and a pair's short sheets are printed as one, after both toys' other sheets. An odd toy out keeps a sheet to itself.
- A shared sheet has a dashed line across the middle, with the earlier toy above it. Each half has its own heading, directions, full-size discs and footer, clear of the line and the margins.
- `toys.html` has its own copy of the visitors' sheets, and nothing of the key. A browser prints them in order, one to a page at full size, on A4 or Letter, with no blank pages and no network.
- The key has 40 toys to a page, in order, on rows that are shaded in turn. A row gives a puzzle's number and each upper disc's letter. Every page heads its columns with the discs' numbers and colors, and has the directions for a pinned toy. Its footer gives the options that make the whole stock again, with the first number that was tried as the seed.

## Other rules, for a hint
- With `--hint`, the base's rim also reads "HINT: BLUE DISC (2ND LOWEST), ARROW TO D", with the letter that disc 2's arrow points to in the answer. The answer sheet's pictures show it too, and in a stock each toy has its own.
- The hint is in the size, color and lane of the rim's other words, and clear of them even on the smallest base. It's centered a quarter turn clockwise from A, whatever the answer is. Its letter is never underlined, since the words show which way up it is.
- `--hint` with two discs is a wrong option, with or without `--count`, and leaves the folder as it was.
- Just before "Saved", the output has "Hint: blue disc (2nd lowest), arrow to D", or for a stock "Each toy has its own hint." A run that fails prints neither.
- Every footer of a run with `--hint` includes it, on the answer sheet and the key too. The key's rows don't mention hints.

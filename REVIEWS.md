# Reviews

## 2027-01-09, at f63cf42: no bug found

### What was tried, on the built program
- About 76,000 toys from 384 small and tight recipes, read from their SVG by a separate solver that
  tries every setting. Each had just one answer, and it was the one on its answer sheet.
- About 6,000 random recipes of every size, most with hints, through test/cut_and_turn.py's checks.
  All passed but five tight ones with six discs and two rings, which gave up as NOTES.md allows.
  Eight sheets were also looked at in Chromium.
- 720 recipes, most with narrow ranges or extreme targets, for time. None took a second. The largest
  stock took 58 s, and its `toys.html` printed as 1,000 pages.
- Seven recipes' stocks at the largest count allowed, from 20 seeds each. None gave up. A stock's
  numbers wrapped past 4294967295, and a key's footer made its stock again byte for byte.
- Odd, repeated, empty and overflowing options, and odd folder names.
- A folder reached through a link, or moved or replaced during a save. Links, a pipe and a folder in
  place of sheets, and files with similar names. Four runs at once, a write that fails, and 150
  kills. No two runs were mixed, no other file was touched, and no unfinished set had its key.

### For the owner to decide
None of these breaks a written rule. README.md or NOTES.md names the gap behind most of them.
1. **Replacing one lost answer in the stock's folder wipes the stock and its key.** After
   `d --seed 1 --count 100`, running `d --seed 8` leaves just puzzle 8's three files, with no
   warning. A save that fails loses the earlier set too: one failed write left a folder of 120 toys
   empty. If the key wasn't printed, the stall needs the first seed to make it again.
2. **Two stocks can share an answer.** With `--count 100`, puzzle 23 from `--seed 1` and puzzle 1086
   from `--seed 1001` are both F A D, and 92 and 1048 are both F E A. That matters if a stall tops
   up its stock during the day.
3. **With two rings and a wide range, most decoys can be crossed out without turning a disc,** since
   the number that would make the target isn't anywhere in the other ring. Over 200 toys with
   `--rings 2`, that's 76% of the decoys with `--low 0 --high 99`, 26% with `--high 20`, and 5% with
   the usual range. Is that fair reasoning for a visitor, or a giveaway?
4. **Sizes still tell a little in tight recipes.** Over 2,000 toys each, guessing from sizes
   typically reached the answer this far through the settings, where 50% means that they tell nothing:
   - 21% for README.md's worst recipe, and none was found to be worse;
   - 23% for `--spokes 5 --target 5 --no-windows`;
   - 39% for `--spokes 5 --target 6 --no-windows`, and for `--discs 3 --rings 3 --spokes 5 --target 4
     --no-windows`, though README.md mentions no skew for either;
   - 52% for the usual toy.
5. **`--hint --discs 2` is refused,** though the ticket makes no exception. NOTES.md asks about it.
6. **The hint says "BLUE ARROW", and every arrow is red.** The words are the ticket's, and mean the
   blue disc's arrow. Nothing on a visitor's toy or sheets explains that.
7. **With four spokes, a disc can have a long, thin arm.** Disc 3 of `--seed 3 --discs 6 --rings 2
   --spokes 4 --low 0 --high 99 --target 100` has one that's 10 mm wide and about 50 mm long, held at
   one end. It's in one piece, but might snag or tear. Nothing has been tried on paper.
8. **An SVG sheet printed straight from Chromium, with its default margins, isn't at full size.** It's
   91% on A4, and 94% on Letter, where its blank foot takes a second page. The sheets all shrink alike,
   so the toy still fits together, but not with sheets from `toys.html`, which print at 100%.

## 2027-01-09, at 7b010a1: a second look, and no bug found

### What was tried, where the first review didn't look
- A stock of three in each of the 525 sizes of toy, with hints where they're allowed, through
  test/day_stock.py's checks of shared sheets and the key. All passed.
- 400 random recipes against three earlier versions, built from the history. Without `--hint`, the
  output and files match 6fae2e6's byte for byte, and 5cb4dfd's for single toys. The 372 toys that
  were made have the cuts, numbers and answers that they had at 76f5d99, before there were arrows.
- The largest count, for every pairing of discs and spokes that has at most 1,100 answers, in a usual
  and a tight recipe from three seeds. None gave up.
- 2,760 mostly tight recipes, for time. The slowest took 0.6 s. Eleven gave up, all with six discs,
  two rings and four or five spokes.
- Guessing from sizes in 2,936 recipes with 4 to 7 spokes, from 1,000 seeds each, by a caller of the
  design code. The worst is README.md's with `--no-windows` added. On 2,000 of the built program's
  toys it measures 20%, which is still the fifth that README.md gives.
- `toys.html` from Chromium with headers and footers on, a large minimum font, dark mode, a scaled
  screen, and Legal and A3 paper. Each gave one page to a sheet, at full size.
- Options before the folder, names that aren't UTF-8, a stock inside another's folder, a hard-linked
  backup, the hidden files of editors and sync tools, a held lock, a limit of 12 open files, and a
  stock with a random seed made again from its key. No other file was touched.

### For the owner to decide
Neither breaks a written rule, and the first review's eight points still stand.
1. **The hint needs a color printer, and nothing says so.** In gray, the five upper discs' colors all
   come to between 211 and 218 out of 255. "BLUE ARROW" then names no disc, and the hub that says
   "Disc 2" is covered. The stall can still go by a disc's place in the stack, though with
   `--discs 6 --rings 2`, discs 2, 3 and 4 are the same size too.
2. **A run that can't write its output exits with 101,** which README.md doesn't list. With
   `toy --seed 7 > /dev/full`, the sheets are all saved and correct, but a script would take the run
   for a failure.

# Reviews

## 2027-01-09, at f63cf42: no bug found

### What was tried, on the built program
- About 76,000 toys from 384 small and tight recipes, read from their SVG by a separate solver that
  tries every setting. Each had just one answer, and it was the one on its answer sheet.
- About 6,000 random recipes of every size, most with hints, through test/cut_and_turn.py's checks.
  All passed but five tight ones with six discs and two rings, which gave up as NOTES.md allows.
  Eight sheets were also looked at in Chromium.
- 720 recipes, most with narrow ranges or extreme targets, for time. None took a second. The largest
  stock took 58 s, and its `toys.html` printed as 1,000 pages.
- Seven recipes' stocks at the largest count allowed, from 20 seeds each. None gave up. A stock's
  numbers wrapped past 4294967295, and a key's footer made its stock again byte for byte.
- Odd, repeated, empty and overflowing options, and odd folder names.
- A folder reached through a link, or moved or replaced during a save. Links, a pipe and a folder in
  place of sheets, and files with similar names. Four runs at once, a write that fails, and 150
  kills. No two runs were mixed, no other file was touched, and no unfinished set had its key.

### For the owner to decide
None of these breaks a written rule. README.md or NOTES.md names the gap behind most of them.
1. **Replacing one lost answer in the stock's folder wipes the stock and its key.** After
   `d --seed 1 --count 100`, running `d --seed 8` leaves just puzzle 8's three files, with no
   warning. A save that fails loses the earlier set too: one failed write left a folder of 120 toys
   empty. If the key wasn't printed, the stall needs the first seed to make it again.
2. **Two stocks can share an answer.** With `--count 100`, puzzle 23 from `--seed 1` and puzzle 1086
   from `--seed 1001` are both F A D, and 92 and 1048 are both F E A. That matters if a stall tops
   up its stock during the day.
3. **With two rings and a wide range, most decoys can be crossed out without turning a disc,** since
   the number that would make the target isn't anywhere in the other ring. Over 200 toys with
   `--rings 2`, that's 76% of the decoys with `--low 0 --high 99`, 26% with `--high 20`, and 5% with
   the usual range. Is that fair reasoning for a visitor, or a giveaway?
4. **Sizes still tell a little in tight recipes.** Over 2,000 toys each, guessing from sizes
   typically reached the answer this far through the settings, where 50% means that they tell nothing:
   - 21% for README.md's worst recipe, and none was found to be worse;
   - 23% for `--spokes 5 --target 5 --no-windows`;
   - 39% for `--spokes 5 --target 6 --no-windows`, and for `--discs 3 --rings 3 --spokes 5 --target 4
     --no-windows`, though README.md mentions no skew for either;
   - 52% for the usual toy.
5. **`--hint --discs 2` is refused,** though the ticket makes no exception. NOTES.md asks about it.
6. **The hint says "BLUE ARROW", and every arrow is red.** The words are the ticket's, and mean the
   blue disc's arrow. Nothing on a visitor's toy or sheets explains that.
7. **With four spokes, a disc can have a long, thin arm.** Disc 3 of `--seed 3 --discs 6 --rings 2
   --spokes 4 --low 0 --high 99 --target 100` has one that's 10 mm wide and about 50 mm long, held at
   one end. It's in one piece, but might snag or tear. Nothing has been tried on paper.
8. **An SVG sheet printed straight from Chromium, with its default margins, isn't at full size.** It's
   91% on A4, and 94% on Letter, where its blank foot takes a second page. The sheets all shrink alike,
   so the toy still fits together, but not with sheets from `toys.html`, which print at 100%.

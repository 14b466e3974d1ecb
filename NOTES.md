# Notes

## Open questions
None.

## Rules that must always hold
1. Two records that I've called different never end up in one cluster. If an answer would do that, I'm shown the conflict, and nothing changes until I settle it.
2. Records are merged only by a chain of pairs that I accepted, and every pair that I accepted is merged.
3. An M8 bolt and an M10 bolt never look like a sure match, however alike the rest is, whichever column gives the thread, and however I name the columns.
4. Records whose numbers have traded meanings, in the columns that are compared, never look like a sure match.
5. The ranking sees past abbreviations, typos and word order.
6. Exact duplicates are never hidden by other records.
7. No part gets lost. Every old part number leads to a row of the clean catalog, and each value in that row comes from a record of its cluster: the one that I picked, if I picked one.
8. When I come back, my review is as I left it. With no columns named, it gives the same scores, clean catalog and map as when I stopped.
9. Undo takes back exactly my last step, even if that was `a`, and leaves my review as it was before.
10. Postponing never changes an accepted or rejected answer, or any cluster.
11. `a` never accepts a pair that scores under 90, or one that would bring any warning, even the pair in hand.
12. Carrying over never merges two records unless the earlier review had them merged and neither has changed.
13. No answer vanishes unseen in carrying over. Each is carried, asked again or listed as dropped.
14. My catalogs are never changed, and one review never changes or overwrites another, even in carrying over.

## Other rules

### Answers and warnings
- Postponed pairs come back after all the open ones, oldest first.
- A pair that other answers have joined isn't asked about. A pair whose clusters I've called different still is, with a warning, since that may be where I notice a mistake.
- Sizes that differ under a heading that isn't recognized bring a warning too. Each warning names one pair of records. For makers, that may be the pair in hand, if either of its records is in a cluster. Records that are already in one cluster bring none.
- An answer that I take back in a conflict leaves its pair unanswered. The new answer and all that it took back are one step to undo.
- `a` takes only queued pairs, so with `--min-score 95` it leaves one that scores 94. Whether a pair has a warning is judged at its turn, after those that were accepted before it.
- All that one `a` accepts counts as one in "Resumed after 3 steps", and undoing it shows the first of those pairs. In carrying over, each is an answer of its own.
- Records may share a part number or lack one. Where two with one number are named together, as in a conflict, their lines are given too.

### Picks
- Unless I pick, the description with the most characters survives, and in any other column the earliest value that isn't blank. A blank part number can't be picked. A cell of no-break or zero-width spaces is blank too.
- A pick stays with the record that it came from. It outlasts later merges, and leaves with that record if the cluster is split.
- Picks on a pair are saved with its answer, even a postponement. They count from when I accept the pair, so they overrule a pick that I made in its cluster meanwhile.
- Picks that aren't saved yet are dropped if I quit, open another pair, leave an earlier answer standing, or have `a` accept only other pairs. Undo doesn't bring them back. They stay if `a` accepts nothing.
- Each pick is a step of its own to undo. Undoing an answer brings its pair back with its picks, and those are then undone one by one.

### Reading a record
- M 8, M-8 and 4xM8 give the thread M8. So do "8.8 M 8" and HBM8X40, but those are guesses, and can only cast doubt. In a part number, M with three digits or more is only a serial number, and M-3 and M2.5 count as more than just M and digits.
- Different threads can hold a pair at 85 even if they're in different columns, or beside a blank cell. If neither record gives a thread in a description or size column, it's enough that both give some elsewhere, part numbers included, and those aren't all the same. Otherwise a thread that both descriptions give outweighs those in different columns, unless my naming has changed the role of a column that gives a thread, or the descriptions offer a choice, as "Bolt M8/M10" does. Then a pair is held if one record has M8, say, in a column where the other doesn't, and the other has M10 in a column where the first doesn't.
- Under a heading that isn't recognized, an inch thread such as 1/4-20, #10-32 or 1/2 NPT counts as a thread, and a percentage counts for nothing. Two cells differ if either has a size that the other lacks, as M8x1 and M8 do.
- A unit that ends such a heading may have a point or a power after it, as in (in.) or mm². It goes to fractions too, but not to a thread or a number after #.
- Digits count in any script or width, and so do signs such as ⅓ and ㎜. The ² of mm² doesn't.
- ° and % are units. mΩ and MΩ differ, and MOHM could be either.
- A number under "Rating (A)" is still bare beside 5V. The letter in "Length (L)" or "Width (W)" is no unit. A letter that begins a code, as in "40 A2", isn't the number's. One that's stuck between two numbers, as in 5A250V, is, unless the other record has it too, as "DIN 933, A2" has for DIN933A2.
- A comma ends a thread, as in M8,40, except in small ones such as M2,5. The number after grade, class, sch, DIN, ISO or AISI stands alone, so "sch 40 1/2" is 40 and 1/2, while "304 1/2" is 304½.
- A dash is a minus after a space, an opening bracket or a separator such as a comma.
- A # that's stuck to the number before it and not to the one after it, as in "150# 2 in", means pounds and doesn't mark a gauge.
- X-Large may have any dash, any number of Xs or Extras, and an abbreviation or a slip after them, as in X-LRG and X-Lagre. So the x of "2 x Large" makes it XL too. An X or Extra that comes after it doesn't, so "Large, extra long" is Large.
- A × is a lone x, and a * isn't. A dash or Ø may lie between an x and the number that follows it. Two records need only have as many lone xs as each other, wherever they are, and a column that repeats one doesn't add to those.
- Words such as type, size and with count for nothing in a score, but keep their places around numbers as other words do.
- Exact duplicates have their makers spelled the same, apart from case, accents, spaces and punctuation, so SKF and SKF GmbH aren't exact. Even exact ones are queued only if they reach the least score, which rows with no description don't.

### Naming columns
- The columns that I name are saved as soon as the review opens. If one command gives a column to both --number and --description, it has the part numbers.
- If I later give --description the column that I'd given --number, the part numbers move to a recognized column that I haven't named, and I'm told which. With no such column, the command is refused. So is one that leaves no description.

### Files
- A file that isn't UTF-8, or has a row with the wrong number of cells, is refused. So is a folder that another copy of the program is using, or whose review is damaged.
- The CSV files keep the original's separator, line endings and cells exactly, so a cell that starts with = isn't escaped. If the original mixes line endings, the heading row's is used.
- Saving a clean copy says how many part numbers are still on several rows.
- If the review can't be saved, the screen says so and it's tried again. If it still can't at the end, the program says so and exits with 1. A review.json that's only missing is written again. One that anything else has changed counts as another review, and stops all saving until it's gone.

### Carrying over
- Equal headings are matched first, and then those that differ only in case, spaces or punctuation. Repeated headings are matched in order. "Length (mm)" and "Length (in)" are different columns. The part numbers may be under another heading than before.
- A cell that isn't compared has changed if it gains or loses a thread or a size with a unit, or if its old and new values would cast doubt on a pair. So 40 mm may become 4 cm.
- A pair that's still to be asked again counts as such in the next carrying over, even if its records have changed back, or as dropped if one isn't found. Its screen shows every change since I accepted it. If I've postponed it, that's an answer of its own, and is counted too.
- A pick that counted is carried even if the answer that it came with isn't. A postponement's picks go with it.
- A part number stays preferred through later carryings over, until it loses to another in a cluster. If its record isn't found, any new record with that number is preferred.
- The earlier review may be open in another copy of the program. Its answers are carried as they were last saved.
- Carrying over is refused if the new folder has some other carry-over.txt, since only review.json is ever replaced.

# Notes

## Open questions
- Should a thread in the description outweigh those in the part numbers? For now it does, so that two of "Hex bolt M8" numbered M3 and M4 are sure. But then so are two of "Bolt, M6 hole" numbered HB-M8 and HB-M10, which rule 3 wouldn't allow. If I had to name the description column, both pairs score 85, since no naming may make such a pair sure.

## Rules that must always hold
1. Two records that I've called different never end up in one cluster. If an answer would do that, I'm shown the conflict, and nothing changes until I settle it.
2. Records are merged only by a chain of pairs that I accepted, and every pair that I accepted is merged.
3. An M8 bolt and an M10 bolt never look like a sure match, however alike the rest is, whichever column gives the thread, and however I name the columns.
4. No part gets lost. Every old part number leads to a row of the clean catalog, and each value in that row comes from a record of its cluster: the one that I picked, if I picked one.
5. When I come back, my review is as I left it, and undo takes back exactly my last step.
6. My original file is never changed.
7. Records whose numbers have traded meanings, in the columns that are compared, never look like a sure match.
8. The ranking sees past abbreviations, typos and word order.
9. Postponing never changes an accepted or rejected answer, or any cluster.
10. Resuming with no columns named gives the same scores, clean catalog and map as when I stopped.

## Other rules
- Unless I pick, the description with the most characters survives, and in any other column the earliest value that isn't blank. A blank part number can't be picked. A cell of no-break or zero-width spaces is blank too.
- A pick stays with the record that it came from. It outlasts later merges, and leaves with that record if the cluster is split.
- Picks on a pair are saved with its answer, even a postponement. They're dropped if I quit, open another pair without answering, or leave an earlier answer standing. They count from when I accept the pair, so they overrule a pick that I made in its cluster meanwhile.
- Each pick is a step of its own to undo. Undoing an answer brings its pair back with its picks, and those are then undone one by one.
- Postponed pairs come back after all the open ones, oldest first. If an older review has a postponement that replaced an answer, it stands.
- A pair that other answers have joined isn't asked about. A pair whose clusters I've called different still is, with a warning, since that may be where I notice a mistake.
- I'm also warned if accepting would join records that contradict each other, such as M8 and M10 through a record with no thread, even under a heading that isn't recognized. I may go ahead.
- Under a heading that isn't recognized, an inch thread such as 1/4-20, #10-32 or 1/2 NPT counts as a thread, and two cells differ if either has a size that the other lacks, as M8x1 and M8 do.
- A unit that ends such a heading may have a point or a power after it, as in (in.) or mm². It goes to fractions too, but not to a thread or a number after #.
- If no description or size column gives a thread, those in all other columns count, part numbers included. If both records give some, the pair then scores at most 85 unless they're all the same, even beside a blank cell. In a part number, M with three digits or more is only a serial number.
- A thread that both descriptions give outweighs those in part numbers, or in different unrecognized columns. It doesn't if my naming has changed the role of any column that gives a thread. Then a pair scores at most 85 if one record has M8, say, in a column where the other doesn't, and the other has M10 in a column where the first doesn't. With no naming, the same goes for two of "Bolt M8/M10" whose other cells each choose a different one.
- M 8, M-8 and 4xM8 give the thread M8. So do "8.8 M 8" and HBM8X40, but those are guesses, and can only cast doubt.
- Digits count in any script or width, and so do signs such as ⅓ and ㎜. The ² of mm² doesn't.
- In a part number or maker's number, any punctuation or space is as good as another, even an en dash or a no-break space. Maker's numbers that are split differently hold a pair at 85 even if it shares a part number.
- ° and % are units, but a percentage changes nothing under a heading that isn't recognized. mΩ and MΩ differ, and MOHM could be either.
- Words such as type, size and with count for nothing in a score, but keep their places around numbers as other words do.
- A comma ends a thread, as in M8,40, except in small ones such as M2,5. The number after grade, class, sch, DIN, ISO or AISI stands alone, so "sch 40 1/2" is 40 and 1/2, while "304 1/2" is 304½.
- A dash is a minus after a space, an opening bracket or a separator such as a comma.
- A # that's stuck to the number before it and not to the one after it, as in "150# 2 in", means pounds and doesn't mark a gauge.
- An answer that I take back in a conflict leaves its pair unanswered. The new answer and all that it took back are one step to undo.
- The columns that I name are saved as soon as the review opens. If one command gives a column to both --number and --description, it has the part numbers.
- If I later give --description the column that I'd given --number, the part numbers move to a recognized column that I haven't named, and I'm told which. With no such column, the command is refused. So is one that leaves no description.
- A clean copy can be saved at any time. Pairs that aren't decided stay unmerged.
- Records may share a part number or lack one. Where two with one number are named together, as in a conflict, their lines are given too. The map gives each one's original line and clean row, and saving says how many numbers are still on several rows.
- The CSV files keep the original's separator, line endings and cells exactly, so a cell that starts with = isn't escaped. If the original mixes line endings, the heading row's is used.
- A file that isn't UTF-8, or has a row with the wrong number of cells, is refused. So is a folder that another copy of the program is using, or whose review is damaged.
- If the review can't be saved, the screen says so and it's tried again. If it still can't at the end, the program says so and exits with 1.

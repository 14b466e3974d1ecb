# Notes

## Open questions
- Should a review carry over to a newer export of the same catalog? For now it doesn't. A decision was made about the records as they stood, so a changed file needs a new review.

## Rules that must always hold
1. Two records that I've called different never end up in one cluster. If an answer would do that, I'm shown the conflict, and nothing changes until I settle it.
2. Records are merged only by a chain of pairs that I accepted, and every pair that I accepted is merged.
3. An M8 bolt and an M10 bolt never look like a sure match, however alike the rest is.
4. No part gets lost. Every old part number leads to a row of the clean catalog, and each value in that row comes from a record of its cluster: the one that I picked, if I picked one.
5. When I come back, my review is as I left it, and undo takes back exactly my last step.
6. My original file is never changed.

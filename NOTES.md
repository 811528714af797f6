# Notes

## Open questions about the spec
- **Must a thousand changes of leader have a thousand seams?** They can't, on a readable poster. When there are too many to give each its own, neighbors share a seam that says how many it holds, and the curtain turns over once for each.
- **Is time to scale?** The spec only says that it runs left to right. Here it's elastic, so that one busy night or a scramble for the lead still has room, and dates are marked along the top.
- **Does a tie change the leader?** Here it doesn't: the leader has to be passed.

## Rules that must always hold
1. Each column divides its tiles by the true scores so far, as closely as whole tiles allow.
2. Time runs left to right. No point is lost or counted twice, and the last column shows the final score.
3. No two tiles overlap.
4. Every change of leader folds the curtain over at a gold seam, and there's no seam without one.
5. A chip has the color of a rival who really did just lose that tile.
6. The captions tell the truth.
7. A log with a mistake is refused and never half drawn, and the poster never overwrites the log.

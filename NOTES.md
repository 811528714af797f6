# Notes

## Rules that must always hold
1. Each column divides its tiles by the true scores so far, as closely as whole tiles allow.
2. Time runs left to right. No point in the days that are told is lost or counted twice, and the last column shows their final score.
3. No two tiles overlap.
4. Every change of leader folds the curtain over at a gold seam, and there's no seam without one.
5. A chip has the color of a rival who really did just lose that tile.
6. The captions tell the truth, and the report and the poster agree on every score, change of leader and caption.
7. A log with a mistake is refused and never half drawn.
8. Neither the poster nor the report ever overwrites the log, and `-o` never replaces a file that begins as anything but a poster or a report.
9. The user is told whenever a blank points cell scores, or a header leaves every row counting 1 while some column goes unread.
10. How a name's case, spaces and apostrophes were typed never changes anyone's score, in Turkish too.
11. No two rivals on the lake are lettered alike.
12. With rounds, nothing on the poster or in the report rests on part of a round.
13. A rival's points until one day and their points from the next add up to their points in the whole log. Days that cover the whole log give its own poster and report.

## Other rules
These are the ones that neither SPEC.md nor README.md gives.

### Reading a log
- A header's columns are `when` (or `date`, `time`), `who` (or `name`, `player`, `rival`) and `points` (or `pts`, `score`), in any case of letters. Headings aren't names, so POİNTS is an ignored column. Two columns for one thing are refused, and the message says which is given twice.
- The warning for a header with no points column names each ignored column (a blank one by its position), says that every row counts 1, and says to call the column `points` if it holds them.
- A header that's refused for having no who gets a suggestion of `--sheet`. A first row with no known heading isn't taken for a header, so it gets none.
- Points are whole numbers, and a negative or fractional score is refused. A row with 0 adds a rival but no whistle, so it dates no round, and a round with no points doesn't count.
- A points cell with only a zero-width space is blank. A wholly blank row is skipped, in a sheet too, so it neither scores nor counts in the warning.
- Times are read to the microsecond, and events at the same time count in the order of the log. A time with no offset is taken as UTC, and dates are shown as they were written.
- A leap second is only accepted as 23:59:60 on 30 June or 31 December, with no offset or one of 0, so `18:59:60-05:00` is a bad time.
- In a name, any run of what Unicode calls white space counts as one ordinary space, and is shown as one with no warning. "AnnLee" isn't "Ann Lee". A dot above an i is no accent, even if it's typed as a character of its own.

### Score sheets
- The first column is the time, whatever its heading. But a date and an hour that are followed by a sign or a dash, as in `2026-03-05 19:00 - 24:00`, are never a heading.
- The other headings are rivals, in order of appearance, under the usual rules for names. So a header with both Sıla and Sila gives a rival twice.
- These are mistakes: a header that's missing (its first cell is a date), has no rival, has a blank name or gives a rival twice, an uneven row, and a bad time or score.
- `--sheet` with `--sample` is a wrong option.

### Choosing days
- A value that isn't a real day written as 2026-03-05 is a wrong option.
- Whistles and rounds are counted and numbered from the first that counts, and the last reign ends at the last. Past ten rivals, the top ten go by those days' scores, so colors can change from season to season.
- A mistake in the log is refused even if it's outside those days, and the warnings are the whole log's.
- With no points in those days, even if the log has none at all, the message is "nobody scored in those days".

### The three moments
- The first whistle starts a reign, but isn't a change of leader. The longest reign is measured in time, and then in whistles. The last reign ends at the last whistle, even if a row with 0 comes later. Its caption rounds down to whole days, hours, minutes or seconds.
- The worst collapse is the largest fall in points from a lead over the best of the others. Points behind count only up to the size of that lead, so going from 3 up to level is worse than from 1 up to 100 down.
- The decisive whistle is the one after which the winner was never caught, and keeps its heading when it's a round. In a dead heat it's the earliest, even the first round, from which a winner other than the final leader stayed level at the top. That rival "draws level", or the first to appear if several did.
- The order of the rows within a round settles only its date and who first appears. It doesn't choose between two equal collapses, or two scorers for a bead.

### The picture
- Time is elastic, so that one busy night or a scramble for the lead still has room. A round's whistles share a column.
- Bands, colors and places on the lake go by the order in which names first appear in the log, and so does a tile that two rivals deserve equally.
- The closest shares come first, even if rounding gives a tile to a rival who didn't score: going from scores of 1, 5 and 13 to 1, 6 and 13 gives the first rival a third tile. It gets a chip like any other.
- A shared seam with an even count leaves the bands the same way up. From 10,000 on, its count is rounded down, as in ×12K.
- A ripple within two columns of a stronger one is damped, and can be too faint to see.
- The star stands over the decisive whistle's column, and the arrow below the one where the collapse hit bottom. The crown stands over its reign, and on top of the star if there's no room beside it.
- Only the top ten scorers have a place on the lake and a clear color, even if a caption is about somebody else. Any others have bands in muted colors, two of which can be nearly alike. Everyone on the lake with the top score wears a crown.

### Lettering
- Lettering is in Latin capitals, with common accents. Other accents, such as the dot in Thị, are left off with no warning. A name loses any symbol that can't be tiled, such as ‘ or a zero-width space, and one with a letter that can't be, such as 李 or Ə, is shown as "Rival 2", by its order of appearance. Either gets a warning. Such a title is refused, even for the report, which has none.
- Names are lettered alike if they have the same strokes, as Đ and Ð do, or two kinds of dash. So are "..." and "…", and a wider gap where a symbol was left out makes no difference.
- Such names are numbered on the lake and in the captions, even if one of them is off the lake. A name that then matches a numbered one is numbered too, and a warning says how each appears. The final score in the SVG's description keeps the names unnumbered, with their symbols.
- Names that are alike only once they're cut short on the lake get their numbers there, with no warning. A caption doesn't number two long names that it cuts alike.
- Text that's too long shrinks. If that isn't enough, a name or a title is cut short with "…", though a name keeps its number and a caption its verb, and a number is rounded down, as in 865,722M.

### The report
- The standings list every rival, highest first. Equal scores share a place (1, 1, 3), in order of appearance.
- A leader's date is followed by hours and minutes unless they're 00:00, and the best of the others' scores is 0 if there's nobody. Neither list has commas in its numbers.
- The captions are worded as in the SVG's description, even where that rounds a number down. There are no warnings about lettering, but those about points are still given.
- A control character in a name is shown as �, as it is in the SVG, since a terminal would obey it.

### Saving
- A file begins as a poster does if it has a poster's whole `<svg …>` tag, so other pictures are kept. A report begins with the line "Standings" and then "1. ". A file that isn't empty and can't be read is kept.
- A file that begins as CSV with a dated row is kept even if it also begins as a report does, such as a report on a rival called `A, 2026-03-05, B`.
- `-o /dev/stdout` and `-o /dev/stderr` count as printing, and so does a link straight to either.
- A mistake in the log is reported before an output is refused, unless that's the very file being read.

# Notes

## Rules that must always hold
1. Each column divides its tiles by the true scores so far, as closely as whole tiles allow.
2. Time runs left to right. No point in the days that are told is lost or counted twice, and the last column shows their final score.
3. No two tiles overlap.
4. Every change of leader folds the curtain over at a gold seam, and there's no seam without one.
5. A chip has the color of a rival who really did just lose that tile.
6. The captions tell the truth, and the report and the poster agree on every score, change of leader and caption.
7. A log with a mistake is refused and never half drawn.
8. Neither the poster nor the report ever overwrites the log, and `-o` never replaces a file that begins as anything but a poster or a report.
9. The user is told whenever a blank points cell scores, or a header leaves every row counting 1 while some column goes unread.
10. How a name's case, spaces and apostrophes were typed never changes anyone's score, in Turkish too.
11. No two rivals on the lake are lettered alike.
12. With rounds, nothing on the poster or in the report rests on part of a round.
13. A rival's points until one day and their points from the next add up to their points in the whole log. Days that cover the whole log give its own poster and report.

## Other rules
- Times are read to the microsecond, and events at the same time count in the order of the log. A time with no offset is taken as UTC, and dates are shown as they were written.
- A leap second is only accepted as 23:59:60 on 30 June or 31 December, with no offset or one of 0, so `18:59:60-05:00` is a bad time. Several on one day are one instant.
- Time is elastic, so that one busy night or a scramble for the lead still has room. Dates are marked along the far shore.
- Printing the poster into the log, as with `>> log.csv`, is refused too. A pipe hides where the log came from, so neither the poster nor the report is written to any file that begins as CSV with a dated row. That goes even for a file that begins as a report does, such as a report on a rival called `A, 2026-03-05, B`.
- A file begins as a poster does if it has a poster's whole `<svg …>` tag, so other pictures are kept. A report begins with the line "Standings" and then "1. ". A file that isn't empty and can't be read is kept.
- `-o /dev/stdout` and `-o /dev/stderr` count as printing, and so does a link straight to either. A mistake in the log is reported before an output is refused, unless that's the very file being read.
- Points are whole numbers. A row with 0 adds a rival but no whistle, and a negative or fractional score is refused. So is a log with no points at all.
- A points cell with only a zero-width space is blank too. A wholly blank row is skipped, so it neither scores nor counts in the warning.
- A header's columns are `when` (or `date`, `time`), `who` (or `name`, `player`, `rival`) and `points` (or `pts`, `score`), in any case of letters. Two columns for one thing are refused, and the message says which is given twice.
- A header with no points column and some ignored ones still makes a poster, with exit code 0. One warning names each ignored column (a blank one by its position), says that every row counts 1, and says to call the column `points` if it holds them.
- Names are one rival if they differ only in case, in the apostrophes ' and ’, or in white space, any run of which counts as one ordinary space. "AnnLee" isn't "Ann Lee", and accents count. The name shown is the first spelling in the log, with its spaces tidied, and tidying gets no warning.
- A dot above an i is no accent, even if it's typed as a character of its own. A sheet whose header has both Sıla and Sila gives a rival twice. Headings such as `points` aren't names, so POİNTS is an ignored column.
- White space is what Unicode calls so. A name typed with ‘ or a zero-width space is another rival, with a warning that it can't be spelled or is numbered.
- Bands, colors and places on the lake go by the order in which names first appear in the log, and so does a tile that two rivals deserve equally.
- The first whistle starts a reign, but isn't a change of leader. A tie doesn't unseat the leader, who has to be passed.
- The closest shares come first, even if rounding gives a tile to a rival who didn't score: going from scores of 1, 5 and 13 to 1, 6 and 13 gives the first rival a third tile. It gets a chip like any other.
- Past 36 changes of leader, neighbors share a seam that says how many it holds, and the curtain turns over once for each.
- A shared seam with an even count leaves the bands the same way up. From 10,000 on, its count is rounded down, as in ×12K.
- A ripple within two columns of a stronger one is damped, and can be too faint to see.
- The longest reign is measured in time, and then in whistles. The last reign ends at the last whistle, even if a row with 0 comes later. Its caption rounds down to whole days, hours, minutes or seconds.
- The worst collapse is the largest fall in points from a lead over the best of the others. Points behind count only up to the size of that lead.
- The decisive whistle is the one after which the winner was never caught. In a dead heat it's the one that drew level, and everyone on the lake with the top score wears a crown.
- The star stands over the decisive whistle's column, and the arrow below the one where the collapse hit bottom. The crown stands over its reign, and on top of the star if there's no room beside it.
- Only the top ten scorers have a place on the lake and a clear color, even if a caption is about somebody else. Any others have bands in muted colors, two of which can be nearly alike.
- Lettering is in Latin capitals, with common accents. Other accents, such as the dot in Thị, are left off with no warning. A name loses any symbol that can't be tiled, and one with a letter that can't be, such as 李 or Ə, is shown as "Rival 2", with a warning either way. Such a title is refused.
- Rivals whose names would be lettered alike, on the lake or off it, each get their number after the name, as in TEAM #1 and TEAM #3, on the lake and in the captions. It's their order of first appearance in the log, as in "Rival 2". A name that then matches a numbered one is numbered too, and a warning says how each appears. The final score in the SVG's description keeps the names unnumbered, with their symbols.
- Names that are alike only once they're cut short on the lake get their numbers there, with no warning. A caption doesn't number two long names that it cuts alike.
- Names are lettered alike if they have the same strokes, as Đ and Ð do, or two kinds of dash. So are "..." and "…", and a wider gap where a symbol was left out makes no difference.
- Text that's too long shrinks. If that isn't enough, a name or a title is cut short with "…", though a name keeps its number and a caption its verb, and a number is rounded down, as in 865,722M.

### Rounds
- `--rounds` makes all whistles at the same instant one round, dated as its first whistle was written. A row with 0 isn't a whistle, so it dates nothing, and a round with no points doesn't count.
- Shares, leaders, reigns and margins are judged only after whole rounds. A round's whistles share a column, and it changes the leader once at most.
- The leader still has to be passed. If several share the top score after the first round, or on passing the leader, whoever first appears in the log leads.
- The decisive whistle keeps its heading, and is the round after which the winner was never caught. In a dead heat it's the earliest round, even the first, from which a winner other than the final leader stayed level at the top. That rival "draws level", or the first to appear if several did.
- The subtitle, the captions and the far shore count rounds in place of whistles, as in "30 rounds" and "round 2".
- The order of the rows within a round settles only its date and who first appears. It doesn't choose between two equal collapses, or two scorers for a bead.

### Score sheets
- With `--sheet`, the first column is the time, whatever its heading. But a date and an hour that are followed by a sign or a dash, as in `2026-03-05 19:00 - 24:00`, are never a heading. Each other heading is a rival, in order of appearance, under the usual rules for names.
- A blank score is 0. Each row is a round of its own, unless `--rounds` joins the rows at one instant. A wholly blank row is skipped, as in any log.
- These are refused with exit code 1 and their line: a header that's missing (its first cell is a date), has no rival, has a blank name or gives a rival twice, an uneven row, and a bad time or score.
- `--sheet` with `--sample` is a wrong option. Without `--sheet`, a header that's refused for having no who gets a suggestion of `--sheet`. A first row with no known heading isn't taken for a header, so it gets none.

### Choosing days
- `--from DAY` and `--until DAY` tell the story of those days alone, both in full, with everyone starting from 0. Days go by the dates as they were written.
- A round is kept or left out whole, by its own date, which is its first whistle's. That matters only where one instant was written with two dates, in different time zones (rule 12).
- The subtitle gives the first and last dates that count, and not the days that were asked for. Whistles and rounds are counted and numbered from the first that counts, and the last reign ends at the last.
- The rivals, their spellings and their order come from the whole log, and someone who didn't score in those days has 0. Past ten rivals, the top ten go by those days' scores, so colors can change from season to season.
- A mistake in the log is refused even if it's outside those days, and the warnings are the whole log's.
- With no points in those days, even if the log has none at all, the exit code is 1 and the message is "nobody scored in those days".
- A value that isn't a real day written as 2026-03-05 is a wrong option, and so is a `--from` that's later than `--until`.

### The report
- `--report` prints or saves text in place of the poster: the standings, the leaders and the three captions.
- Standings list every rival, highest first. Equal scores share a place (1, 1, 3), in order of appearance.
- Leaders lists the first leader and every change, with their score and the best of the others' (0 if there's nobody). The date is as written, followed by hours and minutes unless they're 00:00. Neither list has commas in its numbers.
- The captions are worded as in the SVG's description, even where that rounds a number down. Names keep their letters and symbols, with no numbers and no warnings about lettering. The warnings about a header with no points column, and about blank points, are still given.
- A control character in a name is shown as �, as it is in the SVG, since a terminal would obey it.
- The report has no title, though a `--title` that can't be tiled is still refused.

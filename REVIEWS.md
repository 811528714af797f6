# Reviews

## 2027-01-06, at bc3f9b7
Two bugs, both in reading the log. The second is very rare.

### What was tried
- The 24 given cases, which pass.
- 10,000 random logs and sheets, with ties, time zones, `--rounds`, `--from` and `--until`. Their reports matched a separate model's standings, leaders, reign, collapse and ending.
- 2,177 random posters, with up to 300 changes of leader, huge scores and odd names. None panicked, and all were well-formed XML. Four posters of seasons were looked at.
- The years 0 and 9999, the largest total of points, a byte-order mark, markup in a name, and bad values for `--from` and `--until`.
- A log given twice, cut short or reached through a link, the program piped into itself, saving twice, and a full disk.
- With the release build, four years out of 2 million events took 1.6 s, and 100,000 rivals took 4.6 s.

### Bugs
1. **A Turkish name in another case is another rival, which can change the winner.** With `--report`:

       2026-03-05,Yıldız,3
       2026-03-06,Bo,4
       2026-03-07,YILDIZ,3

   Yıldız should win by 6 to 4. YILDIZ is that name in capitals, and README.md says "A name is the same rival in any case". The report gives `1. Bo 4`, `2. Yıldız 3`, `2. YILDIZ 3` and "Bo takes the sky", with no warning. The poster splits the name too, and warns that the two are lettered alike. With `İpek` and `ipek`, even the poster gives no warning.

2. **A leap second counts on the next day.** With `--until 2016-12-31 --report`:

       2016-12-30,Bo,2
       2016-12-31T23:59:60Z,Ann,5

   Ann should win by 5 to 2, since the row is accepted, days are included in full, and they "go by the dates as they were written". The report gives `1. Bo 2` and `2. Ann 0`, with no warning. With `--from 2017-01-01` it says "2017-01-01 Ann leads, 5 to 0", a date that isn't in the log.

### For the owner to decide
README.md or NOTES.md allows each of these, but they could hurt a user. All were seen.
- **A piped log can be lost.** `tr ';' , < log.csv | whistle -o log.csv` replaces a log that has semicolons with its poster, and exits with 0. So does `tail -n +2 log.csv | whistle -o log.csv`, if the first line is `The "Dish War"`. NOTES.md protects only a file that "begins as CSV", though its rule 7 says never.
- **The report doesn't warn of names that look alike.** In bug 1's log, put `Ann` first, and `Ann` with a zero-width space last. Bo wins, above two lines that both read `2. Ann 3`. `O‘Neil` and `O’Neil` are also split with no warning.
- **A sheet can have rivals that aren't people.** With `date,Ann,Bo,Total`, Total wins. A sheet with no header and a mistyped first date, as in `2026-3-5,5,7` and then `2026-03-12,3,2`, loses its first row and has rivals called 5 and 7. Neither gets a warning.
- **An eleventh name in the whole log can swap colors between seasons.** Guest, Ann and Bo score in 2025, and Ann, Bo and eight others in 2026. Ann is pink and Bo blue in 2025, but Ann is green and Bo pink in 2026.
- **`--rounds` can move points to another day.** With the rows `2026-03-31T22:30Z,Ann,2` and `2026-04-01T00:30+02:00,Bo,5`, `--rounds --from 2026-04-01` says "nobody scored in those days", though Bo's row was written in April.

## 2027-01-07, at de79dac
One new bug, which leaves the scores right and the story wrong. The two bugs above are still there.

### What was tried
This review looked where the last one didn't.
- About 70 odd logs and sheets: line endings, stray quotes, cells of several lines, ways of writing times and points, headers, Unicode forms of a name, and the lines given for mistakes.
- Saving to a named pipe, a dangling link, a private file and `/dev/fd/3`, six runs saving to one file at once, and the tail of a long log piped back into it. Also empty, repeated and odd options.
- 3,064 generated posters that mix lone ripples, big thefts and seams, to make a curtain tile too thin or too tall to lay. None stopped.
- Six posters were looked at, among them ten rivals with long or accented names, 120 rivals, a seam every few columns, and shared seams.
- With the release build, a sheet of 200 rivals and 10,000 rows, a round of a million whistles, a million rows newest first and 20,000 Chinese names each took under 1.5 s. Two names of over a megabyte took 3.4 s.

### Bugs
1. **A span of hours is taken for a time zone, which puts events in the wrong order.**

       2026-03-05 19:00-22:00,Ann,3
       2026-03-06 09:00,Bo,2

   Ann scored on Thursday evening and Bo on Friday morning, so Bo never led. No time zone is 22 hours behind UTC, so line 1 should be refused (rule 7 in NOTES.md), as `19:00 - 22:00` and `19:00–22:00` are, or else count on that evening. The program exits with 0 and no warning. The poster's far shore runs backward, from "6 Mar 09:00" to "5 Mar 19:00", nearly the whole curtain is Bo's, and there's a seam. Its captions and the report say "Bo rules. 8 hours, from 6 Mar 09:00" and "Bo sinks. From 2 up to 1 down".

### For the owner to decide
An owner could have wanted each of these, but they could hurt a user. All were seen, and none gets a warning.
- **Ditto marks swallow rows.** Under `when,who,points,note`, write `2026-03-05,Ann,5,rummy`, `2026-03-06,Bo,4,"` and `2026-03-07,Bo,4,"`. Ann wins by 5 to 4, though Bo scored 8. It's valid CSV, in which the last row is part of a note.
- **A blank score is 1 in a log, though it's 0 in a sheet.** Under `when,who,points`, with Ann on 2 and Bo on 1, the unplayed games `2026-03-12,Bo,` and `2026-03-19,Bo,` make Bo the winner. Under `when,who,points,wins`, with every `points` cell blank, each row counts 1 and `wins` goes unread, which is close to what rule 8 forbids.
- **A date with no time is midnight, among rows that have times.** `2026-03-05 21:30,Bo,2` and then `2026-03-05,Ann,3` give "Ann strikes first. 00:00, never caught" and "Ann rules. 21 hours, from 00:00". README.md's example mixes the two forms, and neither it nor NOTES.md gives this rule.
- **The longest reign can go to someone who was never ahead.** The sheet `date,Ann,Bo`, `2026-03-05,5,5`, `2026-06-05,0,1` gives "Ann rules. 92 days", only because her column is first.
- **A log that's valid CSV can be lost through a pipe too.** If its dates are written as `05/03/2026`, converting them with `sed … log.csv | whistle -o log.csv` replaces it with its poster. README.md warns only of a log that isn't valid CSV with commas.

#!/bin/sh
# Tests the output and exit codes of the built program, $PROGRAM. It runs in an empty folder.
set -eu

# Runs a command, saves what it prints in the files out and err, and checks its exit code.
expect_exit() {
  expected_code=$1
  shift
  code=0
  "$@" > out 2> err || code=$?
  if [ "$code" != "$expected_code" ]; then
    echo "$*: expected exit code $expected_code, but got $code: $(cat err)"
    exit 1
  fi
}

expect_text() {
  grep -qF -- "$2" "$1" || { echo "expected '$2' in $1, but got: $(cat "$1")"; exit 1; }
}

expect_exit 0 "$PROGRAM" --sample -o sample.svg
expect_text sample.svg 'Final score: Aputi 50, Tomás 20, Ingrid 27, Maja 43.'
expect_exit 0 "$PROGRAM" --sample
cmp out sample.svg

printf '2026-03-05,Ann\n' > log.csv
expect_exit 0 "$PROGRAM" < log.csv
expect_text out 'Final score: Ann 1.'

# However the poster is pointed at the log, it's refused and the log stays as it was.
cp log.csv kept.csv
ln log.csv hard.csv
ln -s log.csv soft.csv
for arguments in '-o log.csv < log.csv' 'log.csv -o hard.csv' 'log.csv -o soft.csv' \
  'soft.csv -o log.csv' 'log.csv >> log.csv' 'log.csv 1<> log.csv' '-o - < log.csv >> log.csv' \
  'log.csv -o /dev/stdout >> log.csv' '-o log.csv <> log.csv'; do
  expect_exit 2 sh -c "\"\$PROGRAM\" $arguments"
  case $arguments in
    *'>> '* | *'1<> '*) expect_text err 'would overwrite the log' ;;
    *) expect_text err 'which holds the log' ;;
  esac
  cmp log.csv kept.csv
done

# Takes a log, and a command that feeds it to `whistle`. Tries each way of writing back to the log.
expect_log_kept() {
  printf "$1" | tee kept.csv > log.csv
  for way_out in '-o log.csv' '-o hard.csv' '-o soft.csv' '>> log.csv' '1<> log.csv' \
    '-o /dev/stdout >> log.csv'; do
    expect_exit 2 sh -c "whistle() { \"\$PROGRAM\" \"\$@\" $way_out; }; $2"
    case $way_out in
      *'>'*) expect_text err 'would overwrite' ;;
      *) expect_text err "won't overwrite" ;;
    esac
    cmp log.csv kept.csv
  done
}

events='2026-03-05,Ann\n2026-03-06,Bo\n'
for way_in in 'whistle log.csv' 'whistle < log.csv' 'whistle <> log.csv' \
  'whistle /dev/stdin < log.csv' 'cat log.csv | whistle' 'cat log.csv | whistle /dev/stdin'; do
  expect_log_kept "$events" "$way_in"
done

expect_log_kept "when,who\noops\n$events" 'grep -v oops log.csv | whistle'
expect_log_kept "The \"Dish War\"\n$events" '{ read -r title; whistle; } < log.csv'

sheet='date,Ann,Bo\n2026-03-05,5,7\n'
expect_log_kept "$events" 'whistle --report log.csv'
expect_log_kept "$sheet" 'cat log.csv | whistle --sheet --report'

# A sheet's first dated row can come after a very long header.
wide=$(awk 'BEGIN {
  printf "date"; for (i = 1; i <= 20000; i++) printf ",P%d", i
  printf "\n2026-03-05"; for (i = 1; i <= 20000; i++) printf ",1"
}')
expect_log_kept "$wide" 'cat log.csv | whistle --sheet --report'

# A file that isn't recognized as a log is kept too, even if it's also the standard output.
printf '2026-03-05;Ann;2\n' | tee kept.csv > log.csv
for way_out in '-o log.csv' '-o hard.csv' '-o soft.csv' '-o log.csv >> log.csv' \
  '-o soft.csv >> log.csv'; do
  expect_exit 2 sh -c "tr ';' , < log.csv | \"\$PROGRAM\" $way_out"
  expect_text err 'delete it or choose another name'
  cmp log.csv kept.csv
done

# Printing can add to such a file, by any name for the stream. A device or a pipe takes anything.
ln -s /dev/stdout stream
{ echo Notes; "$PROGRAM" --sample --report; } > expected.txt
for way_out in '>>' '-o - >>' '-o /dev/stdout >>' '-o /dev/fd/1 >>' '-o stream >>' \
  '-o /dev/stderr 2>>'; do
  echo Notes > notes.txt
  expect_exit 0 sh -c "\"\$PROGRAM\" --sample --report $way_out notes.txt"
  cmp notes.txt expected.txt
done

expect_exit 0 "$PROGRAM" --sample --report -o /dev/null
mkfifo pipe
{ echo Notes; timeout 60 cat pipe; } > notes.txt &
expect_exit 0 "$PROGRAM" --sample --report -o pipe
wait
cmp notes.txt expected.txt

# An output that can't be written exits with 3, wherever the log came from.
printf '2026-03-05,Ann\n' > log.csv
ln -s loop.svg loop.svg
for way_in in '"$PROGRAM" log.csv' '"$PROGRAM" < log.csv' '"$PROGRAM" <> log.csv' \
  'cat log.csv | "$PROGRAM"' '"$PROGRAM" --sample'; do
  for way_out in '-o loop.svg' "-o $(printf '%0300d' 0).svg" '-o .' '>&-'; do
    expect_exit 3 sh -c "$way_in $way_out"
  done
done

expect_exit 2 "$PROGRAM" missing
expect_text err 'no such file or folder'

expect_exit 0 "$PROGRAM" --help
expect_text out usage
expect_text out '--from DAY'
expect_text out '--until DAY'

# 200,000 events, in which the lead changes at every other one, make a poster of the usual size.
awk 'BEGIN {
  for (i = 0; i < 200000; i++) printf "%d-01-01,%s\n", 2000 + i / 1000, substr("ABBA", i % 4 + 1, 1)
}' > long.csv
expect_exit 0 "$PROGRAM" long.csv
expect_text out 'Final score: A 100000, B 100000.'
tiles=$(grep -c '<polygon' out)
if [ "$tiles" -lt 30000 ] || [ "$tiles" -gt 45000 ]; then
  echo "expected 30,000 to 45,000 tiles, but got $tiles"
  exit 1
fi

# The report lists every one of those changes. In rounds, the two are level from start to end.
expect_exit 0 "$PROGRAM" long.csv --report
[ "$(grep -c ' leads, ' out)" = 100000 ] || { echo "expected 100,000 leaders"; exit 1; }
expect_exit 0 "$PROGRAM" long.csv --rounds --report
[ "$(grep -c ' leads, ' out)" = 1 ] || { echo "expected one leader"; exit 1; }
expect_text out 'B draws level. 1 Jan 2000, a dead heat.'

# A century is half of that log.
expect_exit 0 "$PROGRAM" long.csv --from 2050-01-01 --until 2149-12-31
expect_text out 'Final score: A 50000, B 50000.'

# A sheet's 20,000 rivals all share first place.
printf '%s\n' "$wide" > wide.csv
expect_exit 0 "$PROGRAM" wide.csv --sheet --report
expect_text out '1. P20000 1'
expect_exit 0 "$PROGRAM" wide.csv --sheet
expect_text out 'P2 draws level. round 1, a dead heat.'

# Each of 20,000 rivals passes the one before.
awk 'BEGIN { for (i = 1; i <= 20000; i++) printf "2026-03-05,P%d,%d\n", i, i }' > crowd.csv
expect_exit 0 "$PROGRAM" crowd.csv
expect_text out 'P19999 19999, P20000 20000.'
expect_text out 'P20000 takes the sky'

# 20,000 rivals whose names differ only by a symbol are all numbered, each with a warning.
awk 'BEGIN {
  for (i = 1; i <= 20000; i++) {
    symbols = ""
    for (n = i; n > 0; n = int(n / 4)) symbols = symbols substr("*=~^", n % 4 + 1, 1)
    printf "2026-03-05,Team %s,%d\n", symbols, i
  }
}' > twins.csv
expect_exit 0 "$PROGRAM" twins.csv
expect_text out 'Team #20000 takes the sky'
[ "$(grep -c 'appears as "Team #' err)" = 20000 ] || { echo "expected 20,000 warnings"; exit 1; }

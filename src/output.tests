// These tests of saving run the real main on a simulated machine.
import file_details
import server/scenarios {
  CommandResult, main_host, read_file, read_file_bytes, run_command, write_file,
}
import ./main { small_log, with_tool }

const ann_and_bo = "2026-03-05,Ann,2\n2026-03-06,Bo,3\n"

const log_is_kept = CommandResult {
  exit_code: 2,
  stderr: "whistle: won't overwrite \"./log.csv\", which holds the log: "
    + "delete it or choose another name\n",
}

// What can be saved

test "the poster can be saved, with a title" with scenarios {
  with_tool(() => {
    expect run_command("log.csv -o cards.svg --title 'Cards & Co'") == CommandResult {}
    expect (read_file("cards.svg") else "").contains("<title>Cards &amp; Co</title>")
  })
}

test "a poster that can't be saved exits with 3" with scenarios {
  with_tool(() => {
    expect run_command("log.csv -o nowhere/a.svg").exit_code == 3
  })
}

test "a report that can't be saved exits with 3, and names the place" with scenarios {
  with_tool(() => {
    write_file("log.csv", ann_and_bo)
    refused = run_command("log.csv --report -o nowhere/report.txt")
    expect refused.exit_code == 3 and refused.stdout == "" and refused.stderr.contains("nowhere")
    expect read_file("nowhere/report.txt") is none
  })
}

test "the report can be saved, over an earlier one but never over the log" with scenarios {
  with_tool(() => {
    expect run_command("--sample --rounds --report -o who.txt") == CommandResult {}
    expect run_command("log.csv --report -o who.txt") == CommandResult {}
    expect read_file("who.txt") == run_command("log.csv --report").stdout

    expect run_command("log.csv --report -o ./log.csv") == log_is_kept
    expect run_command("--report -o log.csv", input: small_log).exit_code == 2
    expect read_file("log.csv") == small_log
    expect run_command("log.csv --report -o nowhere/who.txt").exit_code == 3
  })
}

test "a poster can replace a report, and the reverse" with scenarios {
  with_tool(() => {
    write_file("out", "")
    for options in ["--sample --report", "log.csv", "--report"] {
      expect run_command("{options} -o out", input: ann_and_bo) == CommandResult {}
      expect read_file("out") == run_command(options, input: ann_and_bo).stdout
    }

    expect (read_file("out") else "").starts_with("Standings\n1. Bo 3\n2. Ann 2\n")
  })
}

test "an earlier poster is replaced, even if its title is like a row of a log" with scenarios {
  with_tool(() => {
    expect run_command("log.csv -o cards.svg --title 'Cards, 2026-03-05, Ann'") == CommandResult {}
    expect run_command("-o cards.svg", input: "2026-03-05,Cy") == CommandResult {}
    expect (read_file("cards.svg") else "").contains("Final score: Cy 1.")
  })
}

// Keeping the log

test "the log is never overwritten, and a bad log leaves the output alone" with scenarios {
  with_tool(() => {
    expect run_command("log.csv -o ./log.csv") == log_is_kept
    expect run_command("-o log.csv", input: "nonsense").exit_code == 1
    expect read_file("log.csv") == small_log
  })
}

test "a log that came through a pipe isn't overwritten" with scenarios {
  with_tool(() => {
    expect run_command("-o log.csv", input: small_log).exit_code == 2
    expect read_file("log.csv") == small_log
  })
}

test "a log that had to be converted, or that wasn't read at all, isn't overwritten"
    with scenarios {
  log = each(
    "2026-03-05;Ann;2\n2026-03-06;Bo;3\n",
    "05/03/2026,Ann,2\n06/03/2026,Bo,3\n",
    "The \"Dish War\"\n2026-03-05,Ann,2\n2026-03-06,Bo,3\n",
  )
  options = each("", "--report", "--sample")
  with_tool(() => {
    write_file("log.csv", log)
    refused = run_command("{options} -o log.csv", input: ann_and_bo)
    expect refused.exit_code == 2 and refused.stdout == "" and refused.stderr.contains("overwrite")
    expect read_file("log.csv") == log
  })
}

// Keeping other files

test "saving keeps another program's picture, and a log that begins like a report" with scenarios {
  contents = each(
    `<svg xmlns="http://www.w3.org/2000/svg" width="2400" height="1920"></svg>`,
    "Standings\n2026-03-05;Ann;2\n",
    "Standings\n1. Ann\n2026-03-05,Ann,2\n",
    "\n",
  )
  with_tool(() => {
    write_file("old", contents)
    expect run_command("log.csv -o old").exit_code == 2
    expect read_file("old") == contents
  })
}

test "saving keeps a file that can't be read" with scenarios {
  with_tool(() => {
    main_host().edit_disk(disk => {
      with Fs, Disk, FileInfo, FileControl = edit disk { file_details.chmod("log.csv", 0o200) }
    })

    refused = run_command("--sample --report -o log.csv")
    expect refused.exit_code == 2 and refused.stderr.contains("holds no poster or report")
    expect read_file("log.csv") == small_log
  })
}

// How every poster and every report begins. They're written out, since files that were saved long
// ago have to be recognized too.
const openings = [
  `<svg xmlns="http://www.w3.org/2000/svg" width="2400" height="1920" viewBox="0 0 24000 19200" role="img">`,
  "Standings\n1. ",
]

// A file that begins as a poster or a report does, but may lack some of that opening or have
// something before it.
data OldFile { before: u8?, is_poster: Bool, missing: u8, rest: List<u8> }

fn OldFile.contents(self) -> List<u8> {
  opening = openings[if @is_poster { 0 } else { 1 }]
  kept = opening.first_bytes(max(opening.size - Int(@missing), 0))
  if @before is some(byte) { concat([[byte], kept, @rest]) } else { concat([kept, @rest]) }
}

test "whatever a file holds, it's only replaced if it's empty or begins as a poster or a report" (
  file: OldFile,
) with scenarios {
  set_time_limit(120s)
  contents = file.contents()
  way_in = each("", "log.csv", "--sample")
  with_tool(() => {
    write_file("old", contents)
    saved = run_command("{way_in} --report -o old", input: small_log)
    if contents.is_empty() or openings.any(opening => contents.starts_with(opening)) {
      expect saved == CommandResult {}
      expect read_file("old") == run_command("{way_in} --report", input: small_log).stdout
    } else {
      expect saved.exit_code == 2 and read_file_bytes("old") == contents
      expect saved.stderr.contains("won't overwrite \"old\"")
        and saved.stderr.contains("delete it or choose another name")
    }
  })
}

// Which complaint comes first

const bad_log = "2026-03-05,Ann,2\n2026-03-06,Bo,x\n"

test "a mistake in the log is reported before an output is refused, unless that's the log itself"
    with scenarios {
  (out, exit_code, complaint) = each(("notes.txt", 1, "line 2"), ("log.csv", 2, "holds the log"))
  with_tool(() => {
    write_file("log.csv", bad_log)
    write_file("notes.txt", "Buy soap.\n")
    refused = run_command("log.csv -o {out}")
    expect refused.exit_code == u8(exit_code) and refused.stdout == ""
    expect refused.stderr.contains(complaint)
    expect read_file("log.csv") == bad_log and read_file("notes.txt") == "Buy soap.\n"
  })
}

test "a log that begins like a report is refused as a log" with scenarios {
  contents = "Standings\n1. Ann\n2026-03-05,Ann,2\n"
  with_tool(() => {
    write_file("old.txt", contents)
    refused = run_command("--report -o old.txt", input: ann_and_bo)
    expect refused.exit_code == 2
      and refused.stdout == ""
      and refused.stderr.contains("holds a log")
    expect read_file("old.txt") == contents
  })
}

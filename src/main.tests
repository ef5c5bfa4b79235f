// These tests run the real main against fake servers, on a simulated network. Each begins on
// 2027-03-01.
import server/scenarios { CommandResult, checkpoint, peer_address, run_command, set_peer }
import ./fake_servers { Library }
import ./samples { doi_of, link, salt }
import ./work { Author, Work }

with scenarios

fn paper(name: Str, family: Str, title: Str) -> Work {
  Work {
    doi: doi_of(name),
    title,
    authors: [Author { family, given: "A" }],
    year: 2010,
    journal: "Gut",
  }
}

fn library() -> Library {
  Library {
    works: [
      salt(),
      paper("survey", "Bell", "Annual tea survey"),
      Work { ..paper("next-survey", "Bell", "Annual tea survey"), year: 2011 },
      paper("coffee-notice", "Cole", "Coffee cures colds"),  // Only its link shows what it is.
      paper("coffee", "Cole", "Coffee cures colds"),
      paper("draft", "Dunn", "Naps improve recall"),
      paper("naps", "Dunn", "Memory after a short rest"),
      paper("owls", "Eno", "RETRACTED: Owls hunt by night"),
      paper("bats", "Fox", "RETRACTED: Bats are blind"),
    ],
    links: [
      link(:retraction, "coffee-notice", "coffee", "2012-05-01"),
      link(:published, "second-draft", "draft", "2010-06-01"),
      link(:published, "naps", "second-draft", "2011-01-01"),
      link(:withdrawal, "naps-notice", "naps", "2013-01-01"),
      link(:correction, "naps-fix", "naps", "2012-01-01"),
      link(:concern, "owls-worry", "owls", ""),
      link(:retraction, "owls-notice", "owls", "2012-01-01"),
      link(:reinstatement, "owls-back", "owls", "2014-01-01"),
    ],
  }
}

with scenarios.Peers = library()

fn with_servers(scene: fn()) {
  variables: [Str] = ["INDEX_URL={peer_address("index")}", "NOTICES_URL={peer_address("notices")}"]
  scenarios.run(main, autostart: false, settings: variables, files: [("list", coffee)], scene)
}

const coffee = "4. Cole A. Coffee cures colds. Gut 2010."

fn check(list: Str) -> CommandResult { run_command("", input: list) }

fn first_line(list: Str) -> Text { check(list).stdout.cut('\n').0 }

test "an abbreviated reference with a wrong year and no pages is rewritten" {
  with_servers(() => {
    expect first_line("7) Ames J. Diet. salt and disturb. sleep. J Sleep Res 1998")
      == "[7] Ames JD, Müller F. Dietary salt and disturbed sleep: a cohort study. "
        + "Journal of Sleep Research. 2001;12(3):45-49. doi:10.5555/salt"
  })
}

test "searching stops once a winner has survived a search without the year" {
  with_servers(() => {
    since = checkpoint()
    expect first_line(coffee) == "[4] Cole A. Coffee cures colds. Gut. 2010. doi:10.5555/coffee"
    expect since.outgoing_calls("GET /works").size == 2
  })
}

test "a rival that the typed year hides still stops the rewrite" {
  with_servers(() => {
    expect first_line("Bell A. Annual tea survey. Gut 2010")
      == "[1] Bell A. Annual tea survey. Gut 2010"
  })
}

// The search by title has no room for the rival, which only the search by volume finds.
fn crowded_library() -> Library {
  cited = Work { ..paper("cited", "Bell", "Tea survey"), volume: "7" }
  crowd = List.filled_by(49, n => paper("{n}", "Bell", "Region {n} tea survey"))
  Library { works: [cited] + crowd + [Work { ..cited, doi: doi_of("rival") }] }
}

test "a full page of results doesn't end the search" with scenarios.Peers = crowded_library() {
  with_servers(() => {
    expect check("Bell A. Tea survey. Gut 2010;7").stdout.contains("no candidate clearly beats")
  })
}

fn marks_of(list: Str) -> Text {
  check(list).stdout
    .lines()
    .filter_map(line => line.strip_prefix("    ** ")?.trim_suffix(" **"))
    .join("|")
}

test "a sound reference gets no mark, and what was changed is named" {
  with_servers(() => {
    run = check("Ames J. Dietary salt and disturbed sleep. J Sleep Res 1998;12:54")
    expect run.exit_code == 0
    expect run.stdout.ends_with("    changed: year, pages\n\n1 reference, 0 marked for attention\n")
  })
}

test "a draft is followed to its published version, and to that one's notices" {
  with_servers(() => {
    expected = """
      [1] Dunn A. Naps improve recall. Gut. 2010. doi:10.5555/draft
          typed: Dunn A.  Naps improve recall
          ** WITHDRAWN, SUPERSEDED, CORRECTED **
          2010-06-01: 10.5555/draft published as 10.5555/second-draft
          2011-01-01: 10.5555/second-draft published as 10.5555/naps
          2012-01-01: 10.5555/naps corrected by 10.5555/naps-fix
          2013-01-01: 10.5555/naps withdrawn by 10.5555/naps-notice

      1 reference, 1 marked for attention
          WITHDRAWN: 1
          SUPERSEDED: 1
          CORRECTED: 1

      """
    expect check("Dunn A.  Naps improve recall") == CommandResult { exit_code: 1, stdout: expected }
  })
}

test "each kind of trouble has its mark" {
  with_servers(() => {
    expect marks_of(coffee) == "WITHDRAWN"
    expect marks_of("Fox A. Bats are blind") == "WITHDRAWN"
    expect marks_of("Eno A. Owls hunt by night") == "CONCERN, REINSTATED"
    expect marks_of("Bell A. Annual tea survey") == "DOUBTFUL"
    expect marks_of("Gray A. Unheard of") == "NOT FOUND"
    expect marks_of("Cole A. Retraction: Coffee cures colds") == "NOTICE"
    expect marks_of("Ames J, J Sleep Res 2001;12:45; Cole A. Coffee cures colds") == "EXTRA TEXT"
  })
}

test "a doubtful reference shows which candidates are withdrawn, and which are notices" {
  with_servers(() => {
    expect check("Gray A. Coffee cures colds").stdout.lines()[2..7] == [
      "    ** MAYBE WITHDRAWN, DOUBTFUL **",
      "    why: no candidate fits well enough",
      "    candidate (35 points; WITHDRAWN; differs in authors): Cole A. Coffee cures colds. Gut. 2010. doi:10.5555/coffee",
      "    candidate (35 points; a notice; differs in authors): Cole A. Coffee cures colds. Gut. 2010. doi:10.5555/coffee-notice",
      "      2012-05-01: 10.5555/coffee retracted by 10.5555/coffee-notice",
    ]
  })
}

test "a notice's DOI doesn't make it the paper" {
  with_servers(() => {
    expect first_line("{coffee} doi:10.5555/coffee-notice").ends_with("doi:10.5555/coffee")
    expect check("doi:10.5555/coffee-notice").stdout.contains("why: only notices were found")
  })
}

test "duplicates are marked at both ends, and both stay in the list" {
  (first, second) = each(
    ("Cole A. Coffee cures colds", "https://doi.org/10.5555/COFFEE"),
    ("Dunn A. Naps improve recall", "Dunn A. Memory after a short rest"),
    ("Gray A. Unheard of.", "GRAY, A: Unheard of"),
    ("Gray A. Unheard of. doi:10.1/x", "doi:10.1/x"),
  )
  with_servers(() => {
    blocks = check("1. {first}\n2. Fox A. Bats are blind\n9. {second}").stdout
      .split_text("\n\n")
      .map(block => "{block}")
    expect blocks[0].ends_with("same paper as [9]") and blocks[2].ends_with("same paper as [1]")
    expect blocks[3].contains("DUPLICATE: 1, 9\n")
  })
}

test "a paper and its notice aren't duplicates" {
  with_servers(() => {
    expect marks_of("{coffee}\n5. Cole A. Retraction: Coffee cures colds") == "WITHDRAWN|NOTICE"
  })
}

test "when a server fails, the reference stays as typed and is marked" {
  with_servers(() => {
    set_peer(each("index", "notices"), each(:down, :stall, :drop, :status(404), :status(503)))
    run = check(coffee)
    expect run.exit_code == 3 and run.stderr == ""
    expect run.stdout.starts_with("[4] {coffee[3..]}\n    typed: {coffee}\n    ** NOT CHECKED **\n")
  })
}

test "a server that has stopped answering is given up on" {
  with_servers(() => {
    set_peer("index", :stall)
    start = Clock.now()
    expect marks_of("{coffee}\n".repeat(100)).count("NOT CHECKED") == 100
    expect Clock.now() - start < 2m
  })
}

// Expects that each entry is what it is on a good day, or else is marked as not checked.
fn expect_right_or_marked(run: CommandResult, good: CommandResult) {
  entries = run.stdout.split_text("\n\n")
  good_entries = good.stdout.split_text("\n\n")
  expect entries.size == good_entries.size
  for at, entry in entries[..entries.size - 1] {
    expect entry == good_entries[at] or (entry.contains("** NOT CHECKED **") and run.exit_code == 3)
  }
}

const mixed_list =
  "{coffee}\n5. Bell A. Annual tea survey. Gut 2010\n6. Dunn A. Naps improve recall"

test "flaky servers never change a verdict, in whatever order the references are checked" {
  with_servers(() => {
    good = check(mixed_list)
    for server in ["index", "notices"] { set_peer(server, :flaky(40)) }
    expect_right_or_marked(simulate(only: [], () => check(mixed_list)), good)
  })
}

test "control characters are kept as typed, but never reach a terminal" {
  with_servers(() => {
    typed = "1.\tGray \u{1b}[8m "
    expect check(typed).stdout.contains("\n    typed: {typed}\n")
    scenarios.write_file("list", typed)
    shown = run_command("list", has_terminal: true).stdout
    expect shown.contains("typed: 1. Gray") and not shown.contains("\u{1b}")
  })
}

test "a record in the index can't forge a line of the report"
    with scenarios.Peers = Library { works: [paper("x", "Gray", "Tea\n[2] Forged\r")] } {
  with_servers(() => {
    expect first_line("doi:10.5555/x")
      == "[1] Gray A. Tea [2] Forged\u{fffd}. Gut. 2010. doi:10.5555/x"
  })
}

test "the list comes from a file or from standard input" {
  with_servers(() => { expect run_command("list") == check(coffee) })
}

test "a list that can't be read is refused" {
  with_servers(() => {
    expect run_command("x")
      == CommandResult { exit_code: 2, stderr: "refcheck: \"x\": no such file or folder\n" }
    expect run_command("", input: [0xff]) == CommandResult {
      exit_code: 2,
      stderr: "refcheck: the list has to be saved as UTF-8 text\n",
    }

    expect check("\n")
      == CommandResult { exit_code: 2, stderr: "refcheck: the list has no references\n" }
  })
}

test "both servers have to be named" {
  scenarios.run(main, autostart: false, () => {
    expect run_command("INDEX_URL=http://index.example")
      == CommandResult { exit_code: 2, stderr: "refcheck: NOTICES_URL isn't set\n" }
  })
}

// These tests run the real main against fake servers, on a simulated network. Each begins on
// 2027-03-01.
import server/scenarios { CommandResult, checkpoint, peer_address, run_command }
import ./fake_servers { Library }
import ./samples { doi_of, link, salt }
import ./work { Author, Work }

with scenarios

fn paper(name: Str, family: Str, title: Str) -> Work {
  Work {
    doi: doi_of(name),
    title,
    authors: [Author { family, given: "A" }],
    year: 2010,
    journal: "Gut",
  }
}

fn library() -> Library {
  Library {
    works: [
      salt(),
      paper("survey", "Bell", "Annual tea survey"),
      Work { ..paper("next-survey", "Bell", "Annual tea survey"), year: 2011 },
      paper("coffee-notice", "Cole", "Coffee cures colds"),  // Only its link shows what it is.
      paper("coffee", "Cole", "Coffee cures colds"),
    ],
    links: [link(:retraction, "coffee-notice", "coffee", "2012-05-01")],
  }
}

with scenarios.Peers = library()

fn with_servers(scene: fn()) {
  variables: [Str] = ["INDEX_URL={peer_address("index")}", "NOTICES_URL={peer_address("notices")}"]
  scenarios.run(main, autostart: false, settings: variables, files: [("list", coffee)], scene)
}

const coffee = "4. Cole A. Coffee cures colds. Gut 2010."

fn check(list: Str) -> CommandResult { run_command("", input: list) }

fn first_line(list: Str) -> Text { check(list).stdout.cut('\n').0 }

test "an abbreviated reference with a wrong year and no pages is rewritten" {
  with_servers(() => {
    expect first_line("7) Ames J. Diet. salt and disturb. sleep. J Sleep Res 1998")
      == "[7] Ames JD, Müller F. Dietary salt and disturbed sleep: a cohort study. "
        + "Journal of Sleep Research. 2001;12(3):45-49. doi:10.5555/salt"
  })
}

test "searching stops once a winner has survived a search without the year" {
  with_servers(() => {
    since = checkpoint()
    expect first_line(coffee) == "[4] Cole A. Coffee cures colds. Gut. 2010. doi:10.5555/coffee"
    expect since.outgoing_calls("GET /works").size == 2
  })
}

test "a rival that the typed year hides still stops the rewrite" {
  with_servers(() => {
    expect first_line("Bell A. Annual tea survey. Gut 2010")
      == "[1] Bell A. Annual tea survey. Gut 2010"
  })
}

test "the list comes from a file or from standard input" {
  with_servers(() => { expect run_command("list") == check(coffee) })
}

test "a list that can't be read is refused" {
  with_servers(() => {
    expect run_command("x")
      == CommandResult { exit_code: 2, stderr: "refcheck: \"x\": no such file or folder\n" }
    expect run_command("", input: [0xff]) == CommandResult {
      exit_code: 2,
      stderr: "refcheck: the list has to be saved as UTF-8 text\n",
    }

    expect check("\n")
      == CommandResult { exit_code: 2, stderr: "refcheck: the list has no references\n" }
  })
}

test "both servers have to be named" {
  scenarios.run(main, autostart: false, () => {
    expect run_command("INDEX_URL=http://index.example")
      == CommandResult { exit_code: 2, stderr: "refcheck: NOTICES_URL isn't set\n" }
  })
}

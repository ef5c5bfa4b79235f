// refcheck [FILE]
//
// Checks the reference list in FILE, or on standard input, and prints a report for the editor.
// INDEX_URL and NOTICES_URL say where the publication index and the notice server are.
import cli
import client
import error
import io
import printf
import settings
import time
import ./checkup
import ./reference_list
import ./report
import ./servers { Servers }

// Checks a manuscript's reference list against the servers at INDEX_URL and NOTICES_URL.
data Options {
  file: cli.File?,  // the list, as UTF-8 text. Without it, standard input is read
}

Options is cli.Cli { file as "FILE" }

fn configured_servers() -> Servers {
  index = settings.url("INDEX_URL") else fail error.bad_request("INDEX_URL isn't set")
  notices = settings.url("NOTICES_URL") else fail error.bad_request("NOTICES_URL isn't set")
  Servers(index, notices)
}

// A file or a pipe gets the typed text byte for byte. On a terminal, an escape sequence in it could
// hide a mark from the editor.
fn print_lines(lines: [Text]) {
  is_terminal = Terminal.is_terminal(:output)
  for line in lines {
    Console.print(
      if is_terminal { printf.replace_control_chars(line.replace("\t", " ")) } else { line }
    )
  }
}

fn main() -> u8 {
  options = cli.read<Options>("refcheck") catch e { return cli.report(e) }
  sources = configured_servers() catch e { return io.report(2, "refcheck: {e}") }
  input = io.reader_or_stdin(options.file?.path()).read_all() catch e {
    return io.report(2, "refcheck: {e}")
  }

  text = input.utf8() else return io.report(2, "refcheck: the list has to be saved as UTF-8 text")
  references = reference_list.split(text)
  if references.is_empty() { return io.report(2, "refcheck: the list has no references") }

  findings = with Http = client.new_pool(quiet: true) { checkup.check_all(references, sources) }
  entries = report.entries(references, findings, time.date(Clock.now()))
  print_lines(report.lines(entries))
  report.exit_code(entries)
}

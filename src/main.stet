// refcheck [FILE]
//
// Checks the reference list in FILE, or on standard input, and prints a report for the editor.
import cli
import io
import ./reference_list

// Checks a manuscript's reference list.
data Options { file: cli.File? }

Options is cli.Cli { file as "FILE" }

fn main() -> u8 {
  options = cli.read<Options>("refcheck") catch e { return cli.report(e) }
  input = io.reader_or_stdin(options.file?.path()).read_all() catch e {
    return io.report(2, "refcheck: {e}")
  }

  text = input.utf8() else return io.report(2, "refcheck: the list has to be saved as UTF-8 text")

  for reference in reference_list.split(text) {
    Console.print("[{reference.number}] {reference.body}")
  }

  0
}

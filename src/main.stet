// The command: reads one manifest, and prints its unloading sequence or why it's rejected.
must not panic

import cli
import io
import ./problems { Rejected }
import ./review

// Apart from --help, nothing goes to standard output but the sequence of a manifest that passed.
claim before io.write_stdout(printed) {
  any review.review(_) returned text { printed == text.bytes }
}

// What's reviewed is all that was read.
claim before review.review(reviewed) {
  any io.Reader.read_all(_, _) returned input { reviewed == input }
}

claim never uses Stdout except [io.write_stdout, cli.read, cli.report]

// Checks a ferry's vehicle deck manifest, and prints the unloading sequence port by port.
data Options {
  manifest: cli.FileOrDash,  // the manifest's file, or - for standard input
}

Options is cli.Cli { manifest as "MANIFEST" }

fn print_problems(source: Str, rejected: Rejected) {
  for problem in rejected.problems {
    place = if problem.line is some(line) { "{source}:{line}" } else { "{source}" }
    io.print_error("{place}: {problem.message}")
  }

  count = rejected.problems.size.with_noun("error", "errors")
  io.print_error("deckcheck: the manifest is rejected, with {count}")
}

fn main() -> u8 {
  // A script may go by the exit code alone. cli.report returns 0 for --help.
  claim if result == 0 {
    io.write_stdout returned _ or (cli.report called and review.review never called)
  }

  // It only stops short of a verdict for its command line, or a file that can't be read.
  claim review.review called
    or cli.report called
    or io.reader_or_stdin failed _
    or io.Reader.read_all failed _

  claim (result == 1) == (review.review failed _)
  claim after review.review(_) failed rejected { print_problems(_, rejected) called }
  claim after review.review(_) returned _ { io.write_stdout called }
  claim io.write_stdout.calls.size <= 1
  claim if io.write_stdout returned _ { result == 0 }

  options = cli.read<Options>("deckcheck") catch e { return cli.report(e) }
  input = io.reader_or_stdin(options.manifest.path()).read_all() catch e {
    return io.report(2, "deckcheck: {e}")
  }

  sequence = review.review(input) catch rejected {
    print_problems(options.manifest.text(), rejected)
    return 1
  }

  io.write_stdout(sequence) catch e {
    return io.report(3, "deckcheck: the sequence is incomplete: {e}")
  }

  0
}

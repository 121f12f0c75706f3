// twotrees [--draw WHEN] [--mistake NAME] [WORKLOAD]
//
// Runs a workload on two copies of a C B+ tree, one of which deletes in Stet, and reports how they
// differ.
import cli
import io
import system
import ./mistake { Mistake }
import ./report { DrawWhen }
import ./workload

// Compares a B+ tree's old deletion with its new one. Reads standard input if there's no WORKLOAD.
data Options {
  file: cli.File?,
  draw: DrawWhen = :changes,  // when to draw the trees
  mistake: Mistake?,          // plant a mistake in the new deletion
}

Options is cli.Cli {
  file as "WORKLOAD", draw as "--draw WHEN", mistake as "--mistake"
}

fn main() -> u8 {
  options = cli.read<Options>("twotrees") catch e { return cli.report(e) }
  bytes = io.reader_or_stdin(options.file?.path()).read_all() catch e {
    return io.report(2, "twotrees: {e}")
  }

  // A byte that isn't UTF-8 does no harm in a comment, and is refused with its line anywhere else.
  parsed = workload.parse(bytes.utf8_lossy()) catch e {
    reason = system.unquoted_line(e.problem.message())
    return io.report(2, "twotrees: line {e.line_number}: {reason}")
  }

  if report.write(parsed, options.mistake, options.draw, line => Console.print(line)) {
    0
  } else {
    1
  }
}

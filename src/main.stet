// resonance [--shapes] FILE
//
// Reads a drivetrain from a file, and prints a report on it. Only this module uses ports.
import cli
import io
import system
import ./analysis
import ./report

// Finds the twisting modes of a geared drivetrain, and the running speeds to avoid.
data Options {
  file: cli.FileOrDash,  // the drivetrain, or - for standard input
  shapes: Bool,          // also print each mode's shape, and the twist and torque in each shaft
}

Options is cli.Cli { file as "FILE" }

fn report_error(exit_code: u8, message: Str) -> u8 {
  io.report(exit_code, "resonance: {system.unquoted_line(message)}")
}

fn main() -> u8 {
  // A run that succeeds prints the report on what `analyze` made of the input, and nothing else.
  claim result != 0 or cli.report called or any cli.read<Options>(_, _, _, _, _) returned options {
    any analysis.analyze(_) returned found {
      io.printed() == report.write(found, with_shapes: options.shapes).bytes
    }
  }

  claim before analysis.analyze(input) {
    any io.Reader.read_all(_, _) returned bytes { bytes == input }
  }

  // A train that's refused exits with 1, and gets no part of a report. No other run exits with 1.
  claim if analysis.analyze failed _ { result == 1 and io.printed() == "" }
  claim result != 1 or analysis.analyze failed _

  options = cli.read<Options>("resonance") catch e { return cli.report(e) }
  input = io.reader_or_stdin(options.file.path()).read_all() catch e {
    return report_error(2, "{e}")
  }

  found = analysis.analyze(input) catch refusal { return report_error(1, refusal.message()) }
  io.with_stdout(add => add(report.write(found, with_shapes: options.shapes))) catch e {
    return report_error(3, "the output is incomplete: {e}")
  }

  0
}

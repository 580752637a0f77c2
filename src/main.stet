// preflight --gap DISTANCE [--nearest] [--svg] [FILE]
//
// Reads a laser cutting drawing, and prints the order in which to cut it.
import cli
import io
import system
import ./exact { Gap, Rational }
import ./input
import ./preflight
import ./report
import ./svg/writer
import ./svg/xml

// Checks a laser cutting drawing, and orders its cuts.
data Options {
  gap: Text,        // the largest gap that may be repaired, in the drawing's units
  nearest: Bool,    // from 0,0, go to the nearest cut next, but cut holes before their outline
  svg: Bool,        // print an SVG for the laser, with fixes and problems on standard error
  file: cli.File?,  // an SVG, or x1 y1 x2 y2 on each line (default: standard input)
}

Options is cli.Cli { gap as "--gap DISTANCE", file as "FILE" }

const problems_remain: u8 = 1
const bad_input: u8 = 2
const output_lost: u8 = 3

fn read_gap(text: Str) -> Gap {
  if Rational.from_decimal(text) is some(gap) and not gap.numerator.negative { return gap }
  fail cli.invalid("preflight", "--gap has to be a plain decimal that's 0 or more, such as 0.1")
}

fn read_drawing(file: cli.File?) -> input.Document {
  input.read_document(io.reader_or_stdin(file?.path()).read_all())
}

fn main() -> u8 {
  // What's printed is the report or the SVG of an outcome that the job returned, so the claims on
  // `preflight.run` hold of it.
  claim before io.write_stdout(bytes) {
    (any report.text(_, _) returned text { text.bytes == bytes })
      or any writer.text(_, _) returned text { text.bytes == bytes }
  }

  claim before report.text(reported, format) {
    (any preflight.run(_, _, _) returned ran { ran == reported })
      and any read_drawing(_) returned found { found.format == format }
  }

  claim before writer.text(written, format) {
    (any preflight.run(_, _, _) returned ran { ran == written })
      and any read_drawing(_) returned found { found.format == format }
  }

  // The job is given the drawing and the gap that were read.
  claim before preflight.run(drawn, largest, _) {
    (any read_drawing(_) returned found { found.segments == drawn })
      and any read_gap(_) returned given { given == largest }
  }

  // A drawing that's refused gets no output.
  claim if read_drawing failed _ { result == 2 and io.write_stdout never called }

  // Once the job has run, the exit code is 0 just if all was written and there are no problems.
  claim every preflight.run(_, _, _) returned ran {
    (result == 0)
      == (ran.problems.is_empty()
        and io.write_stdout returned _
        and not Stderr.write returned :failed(_))
  }

  options = cli.read<Options>("preflight") catch e { return cli.report(e) }
  gap = read_gap(options.gap) catch e { return cli.report(e) }
  document = read_drawing(options.file) catch e {
    return match e {
      input.InvalidLine(invalid) =>
        io.report(bad_input, "preflight: line {invalid.line}: {invalid.mistake.message}")
      xml.Refusal(refusal) => {
        reason = system.unquoted_line(refusal.reason)
        io.report(bad_input, "preflight: line {refusal.line}: {reason}")
      }
      io.Error(reason) => io.report(bad_input, "preflight: {reason}")
    }
  }

  outcome = preflight.run(document.segments, gap, if options.nearest { :nearest } else { :usual })
  format = document.format
  output = if options.svg { writer.text(outcome, format) } else { report.text(outcome, format) }
  io.write_stdout(output) catch e {
    return io.report(output_lost, "preflight: output was lost: {e}")
  }

  if options.svg and Stderr.write(report.findings(outcome, format)) is :failed(_) {
    return output_lost
  }

  if outcome.problems.is_empty() { 0 } else { problems_remain }
}

// loom DESIGN --shafts N --pedals N
//
// Reads a design, compiles it, and prints the sheets for setting up a loom.
import cli
import io
import system
import ./design
import ./fit
import ./grid { Grid }
import ./setup
import ./sheets
import ./warnings

// The design's file is never changed.
claim never uses files except [files.read]

// Turns a design of motifs into a foot loom's threading, pedal ties and pedal order.
data Options {
  design: cli.FileOrDash,            // the design file, or - for standard input
  shafts: fit.Count,                 // how many shafts the loom has
  pedals: fit.Count,                 // how many pedals the loom has
  effort: Effort = 1,                // search N times as long for fewer pedals
  max_crossings: Size = 25_000_000,  // refuse a step that makes more crossings
}

Options is cli.Cli { design as "DESIGN" }

type Effort = Int
  where 1 <= it <= Int.max_value() / steps_per_effort, "has to be a number such as 1 or 10"

// About a second's work.
const steps_per_effort = 300_000_000

const does_not_fit: u8 = 1
const bad_input: u8 = 2
const lost_output: u8 = 3

// Prints the message on standard error, with any control characters escaped, and returns the code.
fn report(exit_code: u8, message: Str) -> u8 {
  io.report(exit_code, "loom: {system.unquoted_line(message)}")
}

// Prints the verdict and the sheets for a design, and returns the exit code.
fn answer(name: Str, crossings: Grid, loom: fit.Loom, steps: Int) -> u8 {
  // The codes are written out here, since README.md promises these numbers.
  claim result == 0 or result == 1 or result == 3
  claim (result == 3) == (io.with_stdout failed _)
  claim if result != 3 {
    any setup.compile(_, pedals, allowed) returned found {
      verdict = loom.summary(found).join("\n") + "\n"
      found.design == crossings
        and pedals == loom.pedals
        and allowed == steps
        and (result == 0) == (found.shaft_count <= loom.shafts and found.ties.size <= loom.pedals)
        and io.printed() == verdict + warnings.write(crossings) + "\n" + sheets.write(found)
    }
  }

  found = setup.compile(crossings, loom.pedals, steps)
  verdict = loom.summary(found).join("\n") + "\n"
  output = verdict + warnings.write(crossings) + "\n" + sheets.write(found)
  io.with_stdout(add => add(output)) catch e {
    return report(lost_output, "the sheets are incomplete: {e}")
  }

  if loom.fits(found) { return 0 }

  // By now the summary has often scrolled out of sight.
  needs = "{found.shaft_count.with_noun("shaft")} and {found.ties.size.with_noun("pedal")}"
  report(does_not_fit, "{name} doesn't fit this loom: the setup found needs {needs}")
}

fn main() -> u8 {
  // The answer is for the design that was read, and the loom and effort that were given.
  claim before answer(_, given, loom, steps) {
    (any design.parse(_, _) returned parsed { parsed == given })
      and any cli.read<Options>(_, _, _, _, _) returned options {
        loom.shafts == options.shafts
          and loom.pedals == options.pedals
          and steps == options.effort * steps_per_effort
      }
  }

  // Every design that can be read gets one answer, which decides the output and the exit code.
  claim after design.parse(_, _) returned _ { answer called }
  claim answer.calls.size <= 1
  claim answer returned result
    or cli.report returned result
    or (result == 2 and answer never called)
  claim never uses Stdout except [cli.read, cli.report, answer]

  options = cli.read<Options>("loom") catch e { return cli.report(e) }
  bytes = io.reader_or_stdin(options.design.path()).read_all() catch e {
    return report(bad_input, "{e}")
  }

  name = options.design.text()
  source = bytes.utf8() else return report(bad_input, "{name}: save the design as UTF-8 text")
  crossings = design.parse(source, options.max_crossings) catch mistake {
    place = if mistake.line is some(line) { "{name}, line {line}" } else { "{name}" }
    return report(bad_input, "{place}: {mistake.message}")
  }

  loom = fit.Loom { shafts: options.shafts, pedals: options.pedals }
  answer(name, crossings, loom, options.effort * steps_per_effort)
}

// loom DESIGN --shafts N --pedals N [--sinking] [--threading FILE]
//
// Reads a design, compiles it, and prints the sheets for setting up a loom.
import cli
import io
import system
import ./design
import ./fit
import ./grid { Grid }
import ./moves
import ./setup
import ./sheets
import ./text_file { Mistake }
import ./warnings
import ./warp

// The design's file is never changed, and nor is the threading's.
claim never uses files except [files.read]

// Turns a design of motifs into a foot loom's threading, pedal ties and pedal order.
data Options {
  design: cli.FileOrDash,            // the design file, or - for standard input
  shafts: fit.Count,                 // how many shafts the loom has
  pedals: fit.Count,                 // how many pedals the loom has
  sinking: Bool,                     // the pedals pull shafts down, as on a counterbalance loom
  threading: cli.File?,              // what's on the loom now, to move the fewest threads
  effort: Effort = 1,                // search N times as long for fewer pedals
  max_crossings: Size = 25_000_000,  // refuse a step that makes more crossings
}

Options is cli.Cli { design as "DESIGN", threading as "--threading FILE" }

type Effort = Int
  where 1 <= it <= Int.max_value() / steps_per_effort, "has to be a number such as 1 or 10"

// About a second's work.
const steps_per_effort = 300_000_000

const does_not_fit: u8 = 1
const bad_input: u8 = 2
const lost_output: u8 = 3

// Prints the message on standard error, with any control characters escaped, and returns the code.
fn report(exit_code: u8, message: Str) -> u8 {
  io.report(exit_code, "loom: {system.unquoted_line(message)}")
}

fn explain(name: Str, mistake: Mistake) -> Text {
  place = if mistake.line is some(line) { "{name}, line {line}" } else { "{name}" }
  "{place}: {mistake.message}"
}

type Refusal { message: Text }

// Returns the shaft of each thread that's on the loom, from the seated weaver's right hand.
fn read_warp(file: cli.File, loom_shafts: Int, thread_count: Size) -> List<Size> fails Refusal {
  claim if succeeds { warp.is_for(result, loom_shafts, thread_count) }

  if loom_shafts > moves.max_loom_shafts {
    fail Refusal { message: "with --threading, --shafts can't be above {moves.max_loom_shafts}" }
  }

  bytes = io.reader(file.path()).read_all() catch e { fail Refusal { message: "{e}" } }
  warp.parse(bytes, loom_shafts, thread_count) catch mistake {
    fail Refusal { message: explain(file.text(), mistake) }
  }
}

// Prints the verdict and the sheets for a design, and returns the exit code.
fn answer(name: Str, crossings: Grid, loom: fit.Loom, steps: Int, on_loom: List<Size>?) -> u8 {
  proved require if on_loom is some(threads) {
    warp.is_for(threads, loom.shafts, crossings.thread_count)
  }

  // The codes are written out here, since README.md promises these numbers.
  claim result == 0 or result == 1 or result == 3
  claim (result == 3) == (io.with_stdout failed _)
  claim if result != 3 {
    any setup.compile(_, pedals, allowed, _) returned found {
      verdict = loom.summary(found).join("\n") + "\n"
      found.design == crossings
        and found.plan.shed == loom.shed
        and pedals == loom.pedals
        and allowed == steps
        and (result == 0)
          == (found.plan.shaft_count <= loom.shafts and found.plan.ties.size <= loom.pedals)
        and if on_loom is none or result == 1 {
          io.printed() == verdict + warnings.write(crossings) + "\n" + sheets.write(found)
        }
    }
  }

  // A design that fits is carried over to the threading that was given.
  claim if result == 0 and on_loom is some(threads) {
    any setup.rethread(_, _, given, shafts, pedals, allowed) returned found {
      verdict = loom.summary(found).join("\n") + "\n"
      found.design == crossings
        and found.plan.shed == loom.shed
        and given == threads
        and shafts == loom.shafts
        and pedals == loom.pedals
        and allowed == steps
        and found.plan.shaft_count <= loom.shafts
        and found.plan.ties.size <= loom.pedals
        and io.printed() == verdict + warnings.write(crossings) + "\n" + sheets.write(found)
    }
  }

  fresh = setup.compile(crossings, loom.pedals, steps, loom.shed)
  found = if on_loom is some(threads) and loom.fits(fresh) {
    setup.rethread(fresh, crossings, threads, Size(loom.shafts), loom.pedals, steps)
  } else {
    fresh
  }

  verdict = loom.summary(found).join("\n") + "\n"
  output = verdict + warnings.write(crossings) + "\n" + sheets.write(found)
  io.with_stdout(add => add(output)) catch e {
    return report(lost_output, "the sheets are incomplete: {e}")
  }

  if loom.fits(found) { return 0 }

  // By now the summary has often scrolled out of sight.
  needs =
    "{found.plan.shaft_count.with_noun("shaft")} and {found.plan.ties.size.with_noun("pedal")}"
  report(does_not_fit, "{name} doesn't fit this loom: the setup found needs {needs}")
}

fn main() -> u8 {
  // The answer is for the design that was read, and the loom, effort and threading that were given.
  claim before answer(_, given, loom, steps, on_loom) {
    (any design.parse(_, _) returned parsed { parsed == given })
      and (if on_loom is some(threads) {
        any warp.parse(_, _, _) returned parsed { parsed == threads }
      })
      and any cli.read<Options>(_, _, _, _, _) returned options {
        loom.shafts == options.shafts
          and loom.pedals == options.pedals
          and (loom.shed is :sinking) == options.sinking
          and steps == options.effort * steps_per_effort
          and (on_loom is none) == (options.threading is none)
      }
  }

  // Every design that can be read gets one answer, which decides the output and the exit code,
  // unless a threading was given and refused.
  claim after design.parse(_, _) returned _ { answer called or read_warp failed _ }
  claim before read_warp(_, _, _) {
    any cli.read<Options>(_, _, _, _, _) returned options { options.threading is not none }
  }

  claim answer.calls.size <= 1
  claim answer returned result
    or cli.report returned result
    or (result == 2 and answer never called)
  claim never uses Stdout except [cli.read, cli.report, answer]

  options = cli.read<Options>("loom") catch e { return cli.report(e) }
  bytes = io.reader_or_stdin(options.design.path()).read_all() catch e {
    return report(bad_input, "{e}")
  }

  name = options.design.text()
  source = bytes.utf8() else return report(bad_input, "{name}: save the design as UTF-8 text")
  crossings = design.parse(source, options.max_crossings) catch mistake {
    return report(bad_input, explain(name, mistake))
  }

  var on_loom: List<Size>? = none
  if options.threading is some(file) {
    on_loom = read_warp(file, options.shafts, crossings.thread_count) catch refusal {
      return report(bad_input, refusal.message)
    }
  }

  shed: setup.Shed = if options.sinking { :sinking } else { :rising }
  loom = fit.Loom { shafts: options.shafts, pedals: options.pedals, shed }
  answer(name, crossings, loom, options.effort * steps_per_effort, on_loom)
}

// The command: takes the steps from the options to the guide, and reports why if one of them stops.
import cli
import io
import system
import ./catalog { catalog }
import ./flip { flip }
import ./guide
import ./nearest { TooLarge }
import ./options { Options }
import ./pattern { Line }
import ./plan { Plan, Refusal, Request }
import ./saving
import ./stop { Stop, bad_input_code }
import ./summary
import ./wording

// The only file that's ever written is one that `may_save_to` has allowed.
claim never uses files except [files.read, io.save_or_print]

claim before io.save_or_print(out, _) {
  if out is some(path) { last saving.may_save_to(path) returned true }
}

fn main() -> u8 {
  options = cli.read<Options>("onestitch") catch e { return cli.report(e) }
  run(options) catch e {
    return match e {
      Stop(stop) => io.report(stop.exit_code(), "onestitch: {system.unquoted_line(stop.message())}")
      io.Error(error) => io.report(bad_input_code, "onestitch: {error}")
    }
  }

  0
}

fn run(options: Options) {
  claim if not options.nearest { nearest.swap_unstitchable never called }

  // Bad options are refused first, before any sketch is read or searched for.
  listed = options.lines_to_flip()
  saving.check_out_file(options.out, options.sketches)

  asked = options.read_request()
  request = if options.nearest { with_nearest_shapes(asked) } else { asked }
  write_results(options, request, plan_and_flip(request, listed))
}

fn with_nearest_shapes(request: Request) -> Request {
  sketches = nearest.swap_unstitchable(request.patch, request.sketches) catch e {
    fail match e {
      Refusal(refusal) => Stop.no_plan(request, refusal)
      TooLarge(refusal) => Stop.too_large(request.sketches, refusal)
    }
  }

  Request { ..request, sketches }
}

fn plan_and_flip(request: Request, listed: [Line]) -> Plan {
  found = plan.plan(request) catch refusal { fail Stop.no_plan(request, refusal) }
  flip(request.sketches, found, listed) catch refusal {
    fail Stop.would_open(request.sketches, found, listed, refusal)
  }
}

fn write_results(options: Options, request: Request, made: Plan) {
  entries = catalog(made.pattern)
  saving.save_or_print(guide.draw(request.sketches, made, entries), options.out, options.sketches)
  if options.out is not none {
    io.write_stdout(summary.describe(request.sketches, made, entries))
  }

  if made.gave_up_on_mirror {
    io.print_error("onestitch: {wording.mirror_warning(request)}")
  }
}

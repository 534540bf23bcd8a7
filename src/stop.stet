// The reasons that a run stops with no guide, and the exit code and message of each. A bad command
// line, or a file that can't be read or written, is reported by main.
import ./flip { WouldOpen }
import ./guide
import ./line_numbers { NoSuchLine }
import ./nearest { TooLarge }
import ./pattern { Line, Patch }
import ./plan { Plan, Refusal, Request }
import ./sketch { Sketch }
import ./sketch_file { Unreadable }
import ./wording

const refused_code: u8 = 1
pub const bad_input_code: u8 = 2
const gave_up_code: u8 = 3

// Each case holds what its message needs.
pub type Stop =
  | no_such_line(Patch, NoSuchLine)
  | out_is_sketches
  | out_is_not_a_guide(file: Text)
  | unreadable(file: Text, Unreadable)
  | too_large(List<Sketch>, TooLarge)
  | no_plan(Request, Refusal)
  | would_open(List<Sketch>, Plan, listed: List<Line>, WouldOpen)

pub fn Stop.exit_code(self) -> u8 {
  match self {
    :no_such_line(_, _) | :unreadable(_, _) => bad_input_code
    :out_is_sketches | :out_is_not_a_guide(_) => bad_input_code
    :no_plan(_, :gave_up) => gave_up_code
    :no_plan(_, _) | :too_large(_, _) | :would_open(_, _, _, _) => refused_code
  }
}

pub fn Stop.message(self) -> Text {
  match self {
    :no_such_line(patch, missing) => wording.no_such_line(patch, missing)
    :out_is_sketches => wording.out_is_sketches
    :out_is_not_a_guide(file) => wording.out_is_not_a_guide(file, guide.opening)
    :unreadable(file, mistake) => wording.unreadable(file, mistake)
    :too_large(sketches, refusal) => wording.too_large(sketches, refusal.index)
    :no_plan(request, refusal) => wording.refusal_message(request, refusal)
    :would_open(sketches, plan, listed, refusal) =>
      wording.would_open(sketches, plan, listed, refusal)
  }
}

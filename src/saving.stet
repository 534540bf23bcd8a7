// Saves the guide, and decides which files it may replace. The claims that nothing gets around
// these rules are in main.stet, since they're about the whole program.
import cli
import io
import ./guide
import ./stop { Stop }

// Writing to one of these replaces nothing, even if the shell has sent the stream to a file.
const standard_streams: List<Text> = [
  "/dev/stdout", "/dev/fd/1", "/proc/self/fd/1",
  "/dev/stderr", "/dev/fd/2", "/proc/self/fd/2",
]

// Prints the guide if there's no `out`. It checks that file even if the caller has, since a search
// can take minutes, and sketches may have been saved there meanwhile.
pub fn save_or_print(svg: Str, out: cli.File?, sketches: cli.File?) {
  check_out_file(out, sketches)
  io.save_or_print(out?.path(), add => add(svg))
}

pub fn check_out_file(out: cli.File?, sketches: cli.File?) {
  file = out else return
  if sketches is some(input) and io.is_same_file(input.path(), file.path()) {
    fail Stop.out_is_sketches
  }

  if not may_save_to(file.path()) { fail Stop.out_is_not_a_guide(file.text()) }
}

// Of ordinary files, only an empty one or an earlier guide may be replaced.
fn may_save_to(path: Path) -> Bool {
  if standard_streams.has(path.display()) { return true }

  // There's no stat only if nothing has this name, so there's nothing to lose. If a folder on the
  // way is missing, the save reports that. Any other trouble makes `stat` fail, and ends the run.
  stat = io.stat(path) else return true
  if stat.kind != :file or stat.size == 0 { return true }
  io.open(path).read_exact(0, guide.opening.size) == guide.opening.bytes
}

// Names lines, sketches, shapes and refusals as a stitcher reads them, counting from 1.
import ./catalog { Entry, find_entry }
import ./change { Change }
import ./flip { WouldOpen, image_of }
import ./forced { Demand, Disagreement }
import ./line_numbers { NoSuchLine }
import ./nearest { is_within_limit, max_drawing_size }
import ./pattern { Direction, Line, Patch }
import ./plan { Plan, Refusal, Request }
import ./shape { Square }
import ./sketch { Sketch }
import ./sketch_file { Unreadable }

pub fn line_name(line: Line) -> Text { "{line.direction.name} {line.index + 1}" }

pub fn place_name(corner: Square) -> Text { "row {corner.row + 1}, column {corner.column + 1}" }

pub fn sketch_name(sketches: [Sketch], index: Int) -> Text {
  noun = if sketches[index].change is none { "sketch" } else { "changed sketch" }
  if sketches[index].name is some(name) {
    "{noun} {index + 1} ({name})"
  } else {
    "{noun} {index + 1}"
  }
}

pub fn change_caption(sketches: [Sketch], index: Int, change: Change) -> Text {
  "{sketch_name(sketches, index)}: {change.count(:added)} added, {change.count(:taken_away)} taken away"
}

// Letters the catalog's entries A to Z, and then AA, AB and so on.
pub fn entry_letters(index: Size) -> Text {
  last = "{Char(u8('A' + index % 26))}"
  if index < 26 { last } else { entry_letters(index / 26 - 1) + last }
}

expect [0, 25, 26, 27, 701, 702].map(index => entry_letters(index)).join(" ") == "A Z AA AB ZZ AAA"

pub fn entry_count(entry: Entry, index: Size) -> Text {
  "{entry_letters(index)} × {entry.regions.size.with_commas()}"
}

pub fn entry_size(entry: Entry) -> Text {
  "{entry.shape.width}x{entry.shape.height}, {entry.shape.squares.size.with_noun("square", "squares")}"
}

pub fn catalog_total(entries: [Entry]) -> Text {
  if entries.is_empty() { return "No closed shapes" }
  regions = entries.sum(entry => entry.regions.size)
  "{regions.with_noun("closed shape", "closed shapes")} of {entries.size.with_noun("kind", "kinds")}"
}

// Lists the rows that were flipped, and then the columns, leaving out a list that's empty.
pub fn flip_lists(plan: Plan) -> List<Text> {
  var lists = List<Text>()
  for direction in Direction.all {
    lines = plan.flipped.filter(line => line.direction == direction)
    if lines.is_empty() { continue }
    lists.push("flipped {direction.name}s: {lines.map(line => "{line.index + 1}").join(", ")}")
  }

  lists
}

// Says where each sketch went, and which entry it is.
pub fn sketch_lines(sketches: [Sketch], plan: Plan, entries: [Entry]) -> List<Text> {
  List.filled_by(sketches.size, index => {
    corner = plan.corners[index]
    entry = find_entry(entries, sketches[index].shape.first_square(corner))
      else panic("a stitched outline encloses a region")

    "{sketch_name(sketches, index)} is shape {entry_letters(entry)}, at {place_name(corner)}"
  })
}

pub fn refusal_message(request: Request, refusal: Refusal) -> Text {
  sketches = request.sketches
  match refusal {
    :unstitchable(index, line) => {
      advice = if is_within_limit(sketches[index].shape) {
        "; use --nearest to swap it for the nearest shape that can be stitched"
      } else {
        ""
      }

      "{sketch_name(sketches, index)} disagrees with itself on {line_name(line)} of its outline, where stitches and gaps wouldn't alternate{advice}"
    }
    :off_patch(index) => {
      sketch = sketches[index]
      place = if sketch.corner is some(corner) { " at {place_name(corner)}" } else { "" }
      size = "{sketch.shape.width}x{sketch.shape.height}"
      "{sketch_name(sketches, index)} is {size}, and doesn't fit on a {request.patch} patch{place}"
    }
    :conflict(disagreement) => conflict_message(sketches, disagreement)
    :conflict_anywhere(disagreement) => "no arrangement fits a {request.patch} patch; one attempt ends in a {conflict_message(sketches, disagreement)}"
    :no_room(index) =>
      "a {request.patch} patch has no place left for {sketch_name(sketches, index)}"
    :gave_up => "gave up after {request.tries.with_commas()} tries, though an arrangement may exist; give some sketches a place, use a larger patch or raise --tries"
  }
}

pub fn too_large(sketches: [Sketch], index: Int) -> Text {
  shape = sketches[index].shape
  "{sketch_name(sketches, index)} disagrees with itself and is {shape.width}x{shape.height}, but --nearest only changes drawings of up to {max_drawing_size}x{max_drawing_size}"
}

pub fn no_such_line(patch: Patch, missing: NoSuchLine) -> Text {
  noun = missing.direction.name
  "--flip-{noun}s lists {missing.number}, but a {patch} patch has {noun}s 1 to {patch.line_count(missing.direction)}"
}

pub fn would_open(sketches: [Sketch], plan: Plan, listed: [Line], refusal: WouldOpen) -> Text {
  WouldOpen { index, line } = refusal
  asked = if listed.has(line) { line } else { image_of(plan.pattern.patch, line) }
  along = if asked == line { "it" } else { "its mirror image, {line_name(line)}" }
  "--flip-{line.direction.name}s can't flip {line_name(asked)}: "
    + "{sketch_name(sketches, index)} at {place_name(plan.corners[index])} "
    + "has stitches on {along}, and would no longer be closed"
}

pub fn unreadable(file: Str, mistake: Unreadable) -> Text {
  "{file}:{mistake.line_number}: {mistake.problem.message}"
}

pub const out_is_sketches = "the guide would overwrite the sketches"

pub fn out_is_not_a_guide(file: Str, opening: Str) -> Text {
  "won't save over {file}, which isn't empty and doesn't begin with {opening}, as a guide does"
}

pub fn mirror_warning(request: Request) -> Text {
  "gave up on mirroring after {request.tries.with_commas()} tries, though a more symmetric pattern may exist; give some sketches a place, use a larger patch or raise --tries"
}

fn conflict_message(sketches: [Sketch], disagreement: Disagreement) -> Text {
  Disagreement { first, second } = disagreement
  "conflict on {line_name(first.line)}: "
    + "{demander(sketches, first)} starts it with a {first.start.name}, "
    + "but {demander(sketches, second)} with a {second.start.name}"
}

fn demander(sketches: [Sketch], demand: Demand) -> Text {
  match demand.source {
    :given => "--{demand.line.direction.name}s"
    :sketch(index, corner) => "{sketch_name(sketches, index)} at {place_name(corner)}"
  }
}

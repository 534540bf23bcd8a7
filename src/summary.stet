// Describes a plan in plain text. Its starts can be given back as options, and its drawings as
// sketches.
import ./catalog { Entry }
import ./pattern { Direction, Line }
import ./plan { Plan }
import ./sketch { Sketch }
import ./wording

pub fn describe(sketches: [Sketch], plan: Plan, entries: [Entry]) -> Text {
  var lines = List<Text>()
  for direction in Direction.all {
    var digits = "", marks = ""
    for index, start in plan.pattern.starts(direction) {
      digits.add(start.digit)
      marks.push(if plan.forced.has(Line { direction, index }) { '^' } else { ' ' })
    }

    lines.push("{"{direction.name}s".pad_end(8)} {digits}")
    if not marks.is_blank() { lines.push("  forced {marks.trim_end()}") }
  }

  lines.append(wording.flip_lists(plan))
  lines.append(wording.sketch_lines(sketches, plan, entries))
  for index, sketch in sketches {
    change = sketch.change else continue
    lines.push("\n{wording.change_caption(sketches, index, change)}")
    lines.append(change.drawing())
  }

  lines.push("\n{wording.catalog_total(entries)}")
  for index, entry in entries {
    lines.push("\n{wording.entry_count(entry, index)} ({wording.entry_size(entry)})")
    lines.append(entry.shape.drawing())
  }

  lines.join("\n") + "\n"
}

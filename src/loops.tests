import ./helpers { Motif, drawing_of, sewn_shapes }
import ./shape { Shape }

fn shapes(down: Extent, across: Extent) -> List<Shape> {
  all(down, across).map(found => {
    shape = Shape(found.inside.squares())
    expect (found.width, found.height) == (shape.width, shape.height)
    expect found.inside.squares() == shape.squares
    shape
  })
}

fn up_to(longest: Length) -> Extent { Extent { longest, mirrors: false } }

test "the smallest loops are a square, a cross and a tower" {
  expect shapes(up_to(6), up_to(4)).map(shape => drawing_of(shape)).sorted()
    == [Motif.dot.drawing, Motif.cross.drawing, Motif.tower.drawing]
}

// The list is finite, so this leaves no loop untried.
test "the loops of up to 15x15 are all those that a needle can sew, and each is listed once" {
  set_time_limit(120s)
  listed = shapes(up_to(15), up_to(15))
  sewn = sewn_shapes(15, 15)
  expect listed.size == 110_868 and sewn.size == 110_868
  expect Set.of(listed) == Set.of(sewn)
}

test "asking for less, or for loops that mirror, leaves out just the others" {
  set_time_limit(120s)
  every_loop = all(up_to(15), up_to(15))
  drawings = every_loop.map(found => found.inside.rows[..found.height].map(bits => bits))
  for (down_mirrors, across_mirrors) in [
    (false, false),
    (false, true),
    (true, false),
    (true, true),
  ] {
    for height in 1..=15 {
      for width in [1, height, 16 - height, 15] {
        var expected = List<Loop>()
        for index, found in every_loop {
          rows = drawings[index]
          if found.height <= height
              and found.width <= width
              and (not down_mirrors or rows == rows.reversed())
              and (not across_mirrors
                or rows.all(bits => bits.reverse_bits() == bits >> (16 - found.width))) {
            expected.push(found)
          }
        }

        down = Extent { longest: height, mirrors: down_mirrors }
        expect all(down, Extent { longest: width, mirrors: across_mirrors }) == expected
      }
    }
  }
}

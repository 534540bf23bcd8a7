// Lemmas for catalog's claims, and the terms that only they and its helpers use.
part of catalog

spec fn Seen.covers(self, square: Square) -> Bool {
  opaque
  is_on(@patch, square) and @marks.get(square.row * @patch.width + square.column) == true
}

// Every square that's joined to this one, and is on the patch, has been seen.
spec fn Seen.surrounds(self, pattern: Pattern, square: Square) -> Bool {
  every other: Square {
    if has_gap_between(pattern, square, other) and is_on(pattern.patch, other) { @covers(other) }
  }
}

// No flood was left half done.
spec fn Seen.is_settled(self, pattern: Pattern) -> Bool {
  @patch == pattern.patch and every square: Square {
    if @covers(square) { @surrounds(pattern, square) }
  }
}

spec fn is_inland(pattern: Pattern, square: Square) -> Bool {
  every other: Square {
    if has_gap_between(pattern, square, other) { is_on(pattern.patch, other) }
  }
}

// Whatever encloses one of the squares encloses `first`, and the other way around.
spec fn are_joined(pattern: Pattern, squares: [Square], first: Square) -> Bool {
  every others: List<Square> {
    if is_enclosed(pattern, others) {
      every square in squares { others.has(square) == others.has(first) }
    }
  }
}

// A flood from `first` has reached these squares, which are all that's been seen since `before`.
spec fn is_flooded(
  pattern: Pattern,
  before: Seen,
  seen: Seen,
  squares: [Square],
  first: Square,
) -> Bool {
  seen.patch == pattern.patch
    and squares.has(first)
    and (every square in squares { is_on(pattern.patch, square) and not before.covers(square) })
    and (every square: Square {
      seen.covers(square) == (before.covers(square) or squares.has(square))
    })
    and (every at, square in squares { not squares[..at].has(square) })
    and are_joined(pattern, squares, first)
}

// `found` has the regions of all the squares that have been seen, and no others.
spec fn is_surveyed(pattern: Pattern, seen: Seen, found: [Region]) -> Bool {
  seen.is_settled(pattern)
    and are_apart(found)
    and (every region in found {
      is_region(pattern, region.squares) and every square in region.squares { seen.covers(square) }
    })
    and every square: Square {
      if seen.covers(square) and is_in_enclosure(pattern, square) {
        any region in found { region.squares.has(square) }
      }
    }
}

spec fn is_group(shape: Shape, group: [Region], found: [Region]) -> Bool {
  shape.is_canonical() and group.size > 0 and are_apart(group) and every region in group {
    found.has(region) and are_copies(region.squares, shape.squares)
  }
}

proof fn copies_share_a_shape(one: [Square], shape: Shape, other: [Square], other_shape: Shape) {
  require shape.is_canonical(), are_copies(one, shape.squares)
  require other_shape.is_canonical(), are_copies(other, other_shape.squares)
  require one == other or are_copies(one, other)
  claim shape == other_shape

  if one != other { shapes.copy_of_a_copy(one, other, other_shape.squares) }
  shapes.copies_are_mutual(one, shape.squares)
  shapes.canonical_copies_are_equal(shape, other_shape)
}

proof fn groups_have_nothing_alike(found: [Region], entry: Entry, other: Entry) {
  require are_apart(found), entry.shape != other.shape
  require is_group(entry.shape, entry.regions, found), is_group(other.shape, other.regions, found)
  claim entry.has_nothing_like(other)

  prove every region in entry.regions {
    every another in other.regions {
      if region == another or are_copies(region.squares, another.squares) { false }
    }
  } by {
    copies_share_a_shape(region.squares, entry.shape, another.squares, other.shape)
  }
}

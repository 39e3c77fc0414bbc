// Draws a piece one row after another, from whichever fragments pass through that row.
part of drawing

// How many fragments have begun, and a cursor for each of those that hasn't ended.
data Sweep { begun: Size = 0, cursors: List<Cursor> = [] }

// How many of a fragment's runs, pixels and paints have been drawn.
data Cursor { fragment: Size, runs: Size = 0, pixels: Size = 0, paints: Size = 0 }

spec fn Cursor.is_in(self, fragment: Fragment, painting_index: Int) -> Bool {
  @runs <= fragment.runs.size
    and @pixels == points_of(fragment.runs[..@runs]).size
    and @pixels <= dabs_in(fragment, painting_index).size
    and @paints == kept_paints(dabs_in(fragment, painting_index)[..@pixels], :upper).size
}

// Whether it has drawn just the rows above y.
spec fn Cursor.is_at(self, fragments: [Fragment], painting_index: Int, y: Int) -> Bool {
  @fragment < fragments.size
    and @is_in(fragments[@fragment], painting_index)
    and every j, run in fragments[@fragment].runs { (j < @runs) == (run.y < y) }
}

spec fn ends_above(fragment: Fragment, y: Int) -> Bool {
  every run in fragment.runs { run.y < y }
}

spec fn Sweep.is_at(self, fragments: [Fragment], painting_index: Int, y: Int) -> Bool {
  @begun <= fragments.size
    and (every cursor in @cursors { cursor.is_at(fragments, painting_index, y) })
    and (every i in 0..@begun {
      ends_above(fragments[i], y) or any cursor in @cursors { cursor.fragment == i }
    })
    and every i in @begun..fragments.size { fragments[i].runs[0].y >= y }
}

// Whether row y is still drawn right, and the marks of the other rows are as they were.
spec fn Marks.follow(self, before: Marks, row: Coats, left: Int, y: Int, dabs: [Dab]) -> Bool {
  is_drawn(row.lower, row.upper, left, y, @recovered, dabs)
    and are_missed(@mismatched, dabs)
    and every x: Int {
      every v: Int {
        v == y or has_pixel(@recovered, x, v) == has_pixel(before.recovered, x, v)
      }
    }
}

inline fn Sweep.draw_row(
  edit self,
  fragments: [Fragment],
  painting_index: Size,
  y: Size,
  left: Size,
  edit row: Coats,
  edit marks: Marks,
) {
  spec dabs = dabs_of(fragments, painting_index)
  proved require are_by_first_rows(fragments) and @is_at(fragments, painting_index, y)
  proved require every fragment in fragments { painting_index < fragment.paintings.size }
  proved require marks.follow(marks, row, left, y, dabs)
  claim @is_at(fragments, painting_index, y + 1) and marks.follow(old marks, row, left, y, dabs)
  claim every x: Int {
    every v: Int {
      marks.has(x, v) == ((old marks).has(x, v) or (v == y and is_in_piece(fragments, x, v)))
    }
  }

  @begin(fragments, painting_index, y)
  spec ready = @cursors
  for i, edit cursor in @cursors {
    invariant every x: Int {
      every v: Int {
        marks.has(x, v)
          == ((old marks).has(x, v)
            or (v == y and any j in 0..i { has_pixel(fragments[ready[j].fragment].runs, x, v) }))
      }
    }

    cursor.draw_row(fragments, painting_index, y, left, edit row, edit marks)
  }

  @cursors.retain(cursor => cursor.runs < fragments[cursor.fragment].runs.size)
}

// Adds a cursor for each fragment whose first row this is.
inline fn Sweep.begin(edit self, fragments: [Fragment], painting_index: Size, y: Size) {
  proved require are_by_first_rows(fragments) and @is_at(fragments, painting_index, y)
  claim @is_at(fragments, painting_index, y)
    and every i in @begun..fragments.size { fragments[i].runs[0].y > y }

  while @begun < fragments.size and fragments[@begun].runs[0].y == y {
    cursor = Cursor { fragment: @begun }
    @cursors.push(cursor)
    @begun += 1
  }
}

inline fn Cursor.draw_row(
  edit self,
  fragments: [Fragment],
  painting_index: Size,
  y: Size,
  left: Size,
  edit row: Coats,
  edit marks: Marks,
) {
  spec dabs = dabs_of(fragments, painting_index)
  proved require @is_at(fragments, painting_index, y)
    and painting_index < fragments[@fragment].paintings.size
  proved require marks.follow(marks, row, left, y, dabs)
  claim @fragment == old @fragment
    and @is_at(fragments, painting_index, y + 1)
    and marks.follow(old marks, row, left, y, dabs)
  claim every x: Int {
    every v: Int {
      marks.has(x, v)
        == ((old marks).has(x, v) or (v == y and has_pixel(fragments[@fragment].runs, x, v)))
    }
  }

  fragment = fragments[@fragment]
  painting = fragment.paintings[painting_index]
  prove every dab in painting.dabs { dabs.has(dab) } by {
    prove dabs_in(fragment, painting_index).has(dab)
  }

  while @runs < fragment.runs.size and fragment.runs[@runs].y == y {
    invariant @fragment == old @fragment and old @runs <= @runs and @is_in(fragment, painting_index)
    invariant marks.follow(old marks, row, left, y, dabs)
    invariant every x: Int {
      every v: Int {
        marks.has(x, v)
          == ((old marks).has(x, v) or any j in old @runs..@runs { fragment.runs[j].has(x, v) })
      }
    }

    run = fragment.runs[@runs]
    proof run_has_next_points(fragment.runs, @runs)
    @draw_run(run, painting, left, edit row, edit marks, proof_only(dabs))
    @runs += 1
  }
}

inline fn Cursor.draw_run(
  edit self,
  run: Run,
  painting: Painting,
  left: Size,
  edit row: Coats,
  edit marks: Marks,
  dabs: ProofOnly<List<Dab>>,
) {
  proved require is_next(run, painting, @pixels, dabs)
    and @paints == kept_paints(painting.dabs[..@pixels], :upper).size
  proved require marks.follow(marks, row, left, run.y, dabs)
  claim @fragment == old @fragment
    and @runs == old @runs
    and @pixels == old @pixels + run.end - run.start
  claim @paints == kept_paints(painting.dabs[..@pixels], :upper).size
    and marks.follow(old marks, row, left, run.y, dabs)
  claim every x: Int {
    every y: Int { marks.has(x, y) == ((old marks).has(x, y) or run.has(x, y)) }
  }

  (first, end) = (@pixels, @pixels + run.size())
  while @pixels < end {
    invariant @paints == kept_paints(painting.dabs[..@pixels], :upper).size
      and marks.follow(old marks, row, left, run.y, dabs)
    invariant every x: Int {
      every y: Int {
        marks.has(x, y)
          == ((old marks).has(x, y) or (run.has(x, y) and x < run.start + @pixels - first))
      }
    }

    is_kept = (painting.kept[@pixels / 64] >> (@pixels % 64)) & 1 == 1
    next = stretch_end(painting.kept, @pixels, end, is_kept)
    stretch = Run {
      y: run.y,
      start: u32(run.start + (@pixels - first)),
      end: u32(run.start + (next - first)),
    }

    proof kept_paints_of_stretch(painting.dabs, :upper, @pixels, next, is_kept)
    if is_kept {
      proof stretch_is_kept(stretch, painting, @pixels, dabs)
      marks.recover(stretch, painting.paints, @paints, left, edit row, dabs)
      @paints += stretch.size()
    } else {
      prove every x in stretch.start..stretch.end { is_missed_at(dabs, x, run.y) } by {
        prove dabs.has(painting.dabs[@pixels + x - stretch.start])
      }

      push_run(edit marks.mismatched, stretch)
    }

    @pixels = next
  }
}

inline fn Marks.recover(
  edit self,
  run: Run,
  paints: Coats,
  first: Size,
  left: Size,
  edit row: Coats,
  dabs: ProofOnly<List<Dab>>,
) {
  proved require @follow(self, row, left, run.y, dabs)
  proved require every k in 0..run.end - run.start {
    is_kept_at(dabs, run.start + k, run.y, paints.at(first + k))
  }

  claim @follow(old self, row, left, run.y, dabs)
  claim every x: Int {
    every y: Int { @has(x, y) == ((old self).has(x, y) or run.has(x, y)) }
  }

  row.put(run.start - left, paints, first, run.size())
  push_run(edit @recovered, run)
}

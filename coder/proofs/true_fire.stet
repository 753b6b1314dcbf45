// Why the rows that are allowed around the rim are just the cells within the tolerance.

part of true_fire

// Whether this is the last column that's within the tolerance.
spec fn is_reach(columns: Int, rows: Int, tolerance: Int) -> Bool {
  0 <= columns <= tolerance
    and columns * columns + rows * rows <= tolerance * tolerance
    and (columns + 1) * (columns + 1) + rows * rows > tolerance * tolerance
}

spec fn are_reaches(reaches: [u16]) -> Bool {
  opaque

  claim if result {
    1 <= reaches.size <= 65_536 and every columns in reaches { columns <= reaches[0] }
  }

  1 <= reaches.size <= 65_536
    and every rows, columns in reaches { is_reach(columns, rows, reaches.size - 1) }
}

spec fn rim_has(growth: [Growth], cell: Cell) -> Bool {
  any each in growth { word_has(each.word, each.rim, cell) }
}

proof fn near_by_reach(reaches: [u16], a: Cell, b: Cell) {
  spec rows = (a.y - b.y).abs()
  spec columns = (a.x - b.x).abs()

  require are_reaches(reaches)

  claim is_near(a, b, reaches.size - 1) == (rows < reaches.size and columns <= reaches[rows])

  if rows < reaches.size { prove is_reach(reaches[rows], rows, reaches.size - 1) }
}

proof fn reach_is_near(reaches: [u16], span: Rectangle) {
  require are_reaches(reaches), span.left < span.right, span.bottom == span.top + 1

  claim every cell: Cell {
    is_in_reach(reaches, span, cell)
      == any burned: Cell { span.has(burned) and is_near(burned, cell, reaches.size - 1) }
  } by {
    nearest = Cell { x: min(max(cell.x, span.left), span.right - 1), y: span.top }
    near_by_reach(reaches, nearest, cell)
  }
}

spec fn is_near_rim(unreached: Bitmap, cell: Cell, tolerance: Int) -> Bool {
  any burned: Cell {
    unreached.grid.has(burned)
      and not unreached.holds(burned)
      and unreached.is_beside(burned)
      and is_near(burned, cell, tolerance)
  }
}

proof fn rim_is_nearest(unreached: Bitmap, cell: Cell, tolerance: Int) {
  claim if unreached.holds(cell) and is_near_fire(unreached, cell, tolerance) {
    is_near_rim(unreached, cell, tolerance)
  }

  prove every burned: Cell {
    if unreached.holds(cell)
        and unreached.grid.has(burned)
        and not unreached.holds(burned)
        and is_near(burned, cell, tolerance) {
      is_near_rim(unreached, cell, tolerance)
    }
  } by {
    step_toward(unreached, burned, cell, tolerance)
  }
}

// Goes from a burned cell toward an unreached one, until the next step would leave the fire.
proof fn step_toward(unreached: Bitmap, burned: Cell, cell: Cell, tolerance: Int) {
  require unreached.holds(cell), unreached.grid.has(burned), not unreached.holds(burned)
  require is_near(burned, cell, tolerance)
  decreases (burned.x - cell.x).abs() + (burned.y - cell.y).abs()

  claim is_near_rim(unreached, cell, tolerance)

  next = if burned.x != cell.x {
    Cell { ..burned, x: if burned.x < cell.x { burned.x + 1 } else { burned.x - 1 } }
  } else {
    Cell { ..burned, y: if burned.y < cell.y { burned.y + 1 } else { burned.y - 1 } }
  }

  if unreached.holds(next) {
    // It has got to the rim, and is no farther away than it was.
    prove unreached.is_beside(burned)
  } else {
    step_toward(unreached, next, cell, tolerance)
  }
}

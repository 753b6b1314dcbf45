// What it means for a decoded fire, or a catalog's, to be true to what its encoder was told.

part of perimeter

// All that an encoder has been told about a fire. The package's promises are stated in its terms.
pub spec data Truth { grid: Grid, tolerance: Int, homes: List<Cell>, hours: List<Area> }

pub spec fn Truth.with_hour(self, burned: Area) -> Truth {
  Truth { ..self, hours: @hours + [burned] }
}

// The hour in which a cell truly first burned, or the count of hours if it never did.
pub spec fn Truth.first_hour(self, cell: Cell) -> Int { first_hour_in(@hours, cell) }

spec fn first_hour_in(hours: [Area], cell: Cell) -> Int {
  claim 0 <= result <= hours.size
  claim every hour in 0..result { not hours[hour].bits.holds(cell) }
  claim result == hours.size or hours[result].bits.holds(cell)

  last = hours.last() else return 0
  earlier = first_hour_in(hours[..hours.size - 1], cell)
  if earlier == hours.size - 1 and not last.bits.holds(cell) { hours.size } else { earlier }
}

pub spec fn Truth.has_all(self, burned: Area) -> Bool {
  every cell: Cell {
    if burned.bits.holds(cell) { @first_hour(cell) < @hours.size }
  }
}

// Whether a cell may be shown as first burning in this hour. It's never late, and it's only early
// if the fire had come within the tolerance. The count of hours stands for never.
pub spec fn Truth.allows(self, cell: Cell, hour: Int) -> Bool {
  hour <= @first_hour(cell)
    and (hour == @hours.size or any burned: Cell {
      @first_hour(burned) <= hour and is_near(burned, cell, @tolerance)
    })
}

// The same, and a home has exactly its true hour.
pub spec fn Truth.is_kept(self, cell: Cell, hour: Int) -> Bool {
  @allows(cell, hour) and (hour == @first_hour(cell) or not @homes.has(cell))
}

pub spec fn History.is_true_to(self, truth: Truth) -> Bool {
  @grid() == truth.grid
    and @tolerance() == truth.tolerance
    and @hour_count() == truth.hours.size
    and every cell: Cell {
      if @grid().has(cell) { truth.is_kept(cell, @shown_hour(cell)) }
    }
}

spec fn Entry.is_true_to(self, truth: Truth) -> Bool {
  history = decode(@bytes) catch _ { return false }
  history.is_true_to(truth)
}

// Whether a fire is right at a cell, whatever homes it was coded with. No fire is shown late, so
// it's right wherever it isn't shown to burn.
spec fn Entry.is_surely_exact(self, cell: Cell) -> Bool {
  @header.tolerance == 0 or @hour_at(cell, none) is none
}

// Whether it has a fire that's true to what its encoder was told, and that's exact wherever the
// catalog says that it is.
pub spec fn Catalog.keeps(self, name: Str, truth: Truth) -> Bool {
  truth.grid == @grid and truth.tolerance <= @tolerance and any entry in @entries {
    entry.name == name
      and entry.header.tolerance == truth.tolerance
      and entry.is_true_to(truth)
      and every home in @homes { truth.homes.has(home) or entry.is_surely_exact(home) }
  }
}

// The steps by which a question adds up its fires.

part of perimeter

// Whether it's an earlier risk with one more fire, which burns the cell in this hour or not at all.
spec fn Risk.has_added(self, before: Risk, weight: Int, hour: Int?) -> Bool {
  burned = hour else return self == before
  @weight == before.weight + weight and @earliest == min(burned, before.earliest else burned)
}

spec fn RiskMap.has_added(self, before: RiskMap, cell: Cell, weight: Int, hour: Int?) -> Bool {
  @risk_of(cell).has_added(before.risk_of(cell), weight, hour)
}

// This is why a question may pass over a fire whose footprint doesn't have the cell.
proof fn footprint_has_all(entry: Entry, cell: Cell, deadline: Int?) {
  about entry.hour_at(cell, deadline)
  claim if entry.is_sound() and entry.hour_at(cell, deadline) is not none {
    entry.footprint.holds(cell)
  }
}

proof fn entry_is_true(entry: Entry, truth: Truth, cell: Cell, deadline: Int?) {
  spec first = truth.first_hour(cell)
  spec is_in_time = first < truth.hours.size and first <= (deadline else first)

  require entry.is_true_to(truth), truth.grid.has(cell)

  claim if is_in_time {
    entry.hour_at(cell, deadline) is some(hour) and hour <= first
  }

  claim if (truth.tolerance == 0 or truth.homes.has(cell))
      and entry.hour_at(cell, deadline) is some(hour) {
    is_in_time and hour == first
  }
}

// This is why a merge may bring in a fire that wasn't coded with one of the catalog's homes.
proof fn unburned_by_any_deadline(entry: Entry, cell: Cell, deadline: Int?) {
  claim if entry.hour_at(cell, none) is none { entry.hour_at(cell, deadline) is none }
}

pub proof fn location_is_true(
  catalog: Catalog,
  name: Str,
  truth: Truth,
  cell: Cell,
  deadline: Int?,
) {
  spec first = truth.first_hour(cell)
  spec is_in_time = first < truth.hours.size and first <= (deadline else first)

  require catalog.is_sound(), catalog.keeps(name, truth)

  claim if catalog.risk_at(cell, deadline) returns risk and is_in_time {
    any fire in risk.fires { fire.name == name and fire.hour <= first }
  }

  claim if catalog.risk_at(cell, deadline) returns risk and risk.is_exact {
    every fire in risk.fires {
      if fire.name == name { is_in_time and fire.hour == first }
    }
  }

  if catalog.grid.has(cell)
      and catalog.entries.first_where(entry => entry.name == name) is some(entry) {
    entry_is_true(entry, truth, cell, deadline)
    unburned_by_any_deadline(entry, cell, deadline)
  }
}

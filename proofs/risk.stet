// The steps by which a question adds up its fires.

part of perimeter

// Whether it's an earlier risk with one more fire, which burns the cell in this hour or not at all.
spec fn Risk.has_added(self, before: Risk, weight: Int, hour: Int?) -> Bool {
  burned = hour else return self == before
  @weight == before.weight + weight and @earliest == min(burned, before.earliest else burned)
}

spec fn RiskMap.has_added(self, before: RiskMap, cell: Cell, weight: Int, hour: Int?) -> Bool {
  @risk_of(cell).has_added(before.risk_of(cell), weight, hour)
}

// This is why a question may pass over a fire whose footprint doesn't have the cell.
proof fn footprint_has_all(entry: Entry, cell: Cell, deadline: Int?) {
  about entry.hour_at(cell, deadline)
  claim if entry.is_sound() and entry.hour_at(cell, deadline) is not none {
    entry.footprint.holds(cell)
  }
}

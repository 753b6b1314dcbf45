// What asking each fire alone and adding up would give. The catalog's answers are stated in these
// terms, which use no footprint.

part of perimeter

// The hour in which a saved fire says that a cell first burned, unless that's after the deadline.
pub spec fn hour_alone(bytes: [u8], cell: Cell, deadline: Int?) -> Int? {
  history = decode(bytes) catch _ { return none }
  history.hour_by(cell, deadline)
}

spec fn History.hour_by(self, cell: Cell, deadline: Int?) -> Int? {
  hour = @shown_hour(cell)
  is_in_time = hour < @hour_count() and hour <= (deadline else hour)
  if @grid().has(cell) and is_in_time { hour } else { none }
}

spec fn Entry.hour_at(self, cell: Cell, deadline: Int?) -> Int? {
  opaque

  claim if result is some(hour) { 0 <= hour < 65_535 }

  hour_alone(@bytes, cell, deadline)
}

spec fn summed_weight(entries: [Entry], cell: Cell, deadline: Int?) -> Int {
  entries.sum(entry => if entry.hour_at(cell, deadline) is none { 0 } else { entry.weight })
}

// Whether it has the fires' summed weight at a cell, and the earliest of their hours.
spec fn Risk.adds_up(self, entries: [Entry], cell: Cell, deadline: Int?) -> Bool {
  @weight == summed_weight(entries, cell, deadline)
    and @earliest == earliest_hour(entries, cell, deadline)
}

spec fn earliest_hour(entries: [Entry], cell: Cell, deadline: Int?) -> Int? {
  claim every entry in entries {
    if entry.hour_at(cell, deadline) is some(hour) { result is some(earliest) and earliest <= hour }
  }

  claim result is none or any entry in entries { entry.hour_at(cell, deadline) == result }

  last = entries.last() else return none
  earlier = earliest_hour(entries[..entries.size - 1], cell, deadline)
  hour = last.hour_at(cell, deadline) else return earlier
  min(hour, earlier else hour)
}

// The fires that burn a cell, in the order added.
spec fn arrivals(entries: [Entry], cell: Cell, deadline: Int?) -> [Arrival] {
  entries.filter_map(entry => {
    if entry.hour_at(cell, deadline) is some(hour) {
      Arrival { name: entry.name, hour }
    } else {
      none
    }
  })
}

spec fn Entry.home_count(self, homes: [Cell], deadline: Int?) -> Int {
  homes.count(home => @hour_at(home, deadline) is not none)
}

// The fires that burn any homes, in the order added.
spec fn threats(entries: [Entry], homes: [Cell], deadline: Int?) -> [Threat] {
  entries.filter_map(entry => {
    home_count = entry.home_count(homes, deadline)
    if 0 < home_count <= Size.max_items() { Threat { name: entry.name, home_count } } else { none }
  })
}

// Whether it's the other list in order of a key, with ties left in the order that they had.
spec fn is_ranked<T: Exact>(ranked: [T], items: [T], key: fn(T) -> Int) -> Bool {
  ranked.sorted((a, b) => key(a) < key(b)) and keeps_ties(ranked, items, (a, b) => key(a) < key(b))
}

spec fn is_deadline(deadline: Int?) -> Bool { (deadline else 0) >= 0 }

spec fn RiskMap.adds_up(self, entries: [Entry], deadline: Int?) -> Bool {
  every cell: Cell {
    if @grid.has(cell) { @risk_of(cell).adds_up(entries, cell, deadline) }
  }
}

// The questions that a catalog answers.
//
// Each may have a deadline, and then counts what has burned by that hour, inclusive. Each goes
// through the fires once, decodes those that it needs, and drops one before it decodes the next.

part of perimeter

// A fire, and the hour in which it first burns some location.
pub data Arrival { name: Text, hour: Int }

// The fires come soonest first. Unless it's exact, one that came within the tolerance may be shown
// early, or be there though it never burned the location.
pub data LocationRisk { fires: List<Arrival>, weight: Int, is_exact: Bool }

// Returns the fires that burn a location, and their summed weight.
pub fn Catalog.risk_at(self, cell: Cell, deadline: Int? = none) -> LocationRisk fails CatalogError {
  claim if @is_sound() { succeeds == (is_deadline(deadline) and @grid.has(cell)) }
  claim if @is_sound() and succeeds {
    result.weight == summed_weight(@entries, cell, deadline)
      and is_ranked(result.fires, arrivals(@entries, cell, deadline), fire => fire.hour)
  }

  claim if succeeds { result.is_exact == (@tolerance == 0 or @homes.has(cell)) }

  // It decodes only the fires that came near, and none twice.
  claim before Entry.decode(entry) { entry.footprint.holds(cell) }
  claim before Entry.decode(entry) { Entry.decode(entry) never called }
  claim never uses replay except [Entry.decode]

  check_deadline(deadline)
  if not @grid.has(cell) { fail :outside_grid(cell) }

  var fires = List<Arrival>(), weight = 0
  for done, entry in @entries {
    invariant if @is_sound() {
      weight == summed_weight(@entries[..done], cell, deadline)
        and fires == arrivals(@entries[..done], cell, deadline)
    }

    if not entry.footprint.covers(cell) { continue }
    hour = entry.decode().burned_by(cell, deadline) else continue
    fires.push(Arrival { name: entry.name, hour })
    weight += entry.weight
  }

  // The sort is stable, so a tie goes to the fire that was added first.
  fires.sort_by_int(fire => fire.hour)
  LocationRisk { fires, weight, is_exact: @tolerance == 0 or @homes.has(cell) }
}

// The summed weight of the fires that burn a cell, and the earliest hour in which one does.
pub data Risk { weight: Int, earliest: Int? }

// Returns the risk at every cell.
pub fn Catalog.risk_map(self, deadline: Int? = none) -> RiskMap fails CatalogError {
  claim if @is_sound() { succeeds == is_deadline(deadline) }
  claim if @is_sound() and succeeds { result.grid == @grid and result.adds_up(@entries, deadline) }
  claim before Entry.decode(entry) { Entry.decode(entry) never called }
  claim never uses replay except [Entry.decode]

  check_deadline(deadline)

  var map = RiskMap.empty(@grid)
  for done, entry in @entries {
    invariant if @is_sound() { map.adds_up(@entries[..done], deadline) }

    map.add_fire(entry.decode(), entry.footprint.box, entry.weight, deadline)
  }

  map
}

// Returns the risk at each home, in the order of `homes`. It's exact.
pub fn Catalog.home_risks(self, deadline: Int? = none) -> List<Risk> fails CatalogError {
  claim if @is_sound() { succeeds == is_deadline(deadline) }
  claim if @is_sound() and succeeds {
    result.size == @homes.size
      and every at in 0..@homes.size { result[at].adds_up(@entries, @homes[at], deadline) }
  }

  claim before Entry.decode(entry) { Entry.decode(entry) never called }
  claim never uses replay except [Entry.decode]

  check_deadline(deadline)

  var risks = List.filled(@homes.size, Risk { weight: 0, earliest: none })
  for done, entry in @entries {
    invariant if @is_sound() {
      every at in 0..@homes.size { risks[at].adds_up(@entries[..done], @homes[at], deadline) }
    }

    history = @decode_if_near_homes(entry) else continue
    spec before = risks
    for at, home in @homes {
      invariant every k in 0..at {
        risks[k].has_added(before[k], entry.weight, history.hour_by(@homes[k], deadline))
      }

      invariant every k in at..@homes.size { risks[k] == before[k] }

      if history.burned_by(home, deadline) is some(hour) {
        risks[at] = Risk {
          weight: risks[at].weight + entry.weight,
          earliest: min(hour, risks[at].earliest else hour),
        }
      }
    }
  }

  risks
}

// A fire, and how many homes it burns.
pub data Threat { name: Text, home_count: Int }

// Returns each fire that burns any homes, with the one that burns most first. It's exact.
pub fn Catalog.worst_fires(self, deadline: Int? = none) -> List<Threat> fails CatalogError {
  claim if @is_sound() { succeeds == is_deadline(deadline) }
  claim if @is_sound() and succeeds {
    is_ranked(result, threats(@entries, @homes, deadline), threat => -threat.home_count)
  }

  claim before Entry.decode(entry) { Entry.decode(entry) never called }
  claim never uses replay except [Entry.decode]

  check_deadline(deadline)

  var found = List<Threat>()
  for done, entry in @entries {
    invariant if @is_sound() { found == threats(@entries[..done], @homes, deadline) }

    history = @decode_if_near_homes(entry) else continue
    home_count = @homes.count(home => history.burned_by(home, deadline) is not none)
    prove home_count == entry.home_count(@homes, deadline)
    if home_count > 0 { found.push(Threat { name: entry.name, home_count }) }
  }

  // The sort is stable, so a tie goes to the fire that was added first.
  found.sort_by_int(threat => -threat.home_count)
  found
}

fn check_deadline(deadline: Int?) fails CatalogError {
  if deadline is some(hour) and hour < 0 { fail :negative_deadline(hour) }
}

fn Catalog.decode_if_near_homes(self, entry: Entry) -> History? fails CatalogError {
  claim if entry.is_sound() and succeeds and result is none {
    every deadline: Int? { entry.home_count(@homes, deadline) == 0 }
  }

  if @homes.any(home => entry.footprint.covers(home)) { entry.decode() } else { none }
}

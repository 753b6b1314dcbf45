// A catalog against a plain list of fires, each of which is asked alone, and against their truth.

import perimeter {
  Area, Arrival, Catalog, CatalogError, Cell, Grid, InputError, ListedFire, Risk, Threat, Tolerance,
}
import random
import ./plain { Truth, all_cells, truth_of }
import ./plain_decoder

const most_hours = 5

data PlainFire { name: Text, weight: Int, hours: Truth }

fn PlainFire.as_shown(self, bytes: [u8]) -> PlainFire {
  PlainFire { ..self, hours: Truth { ..@hours, first_hours: plain_decoder.first_hours(bytes) } }
}

fn arrivals(fires: [PlainFire], cell: Cell, last: Int) -> List<Arrival> {
  var found = List<Arrival>()
  for hour in 0..=last {
    for fire in fires {
      if fire.hours.first_hour(cell) == hour { found.push(Arrival { name: fire.name, hour }) }
    }
  }

  found
}

fn risk(fires: [PlainFire], cell: Cell, last: Int) -> Risk {
  Risk {
    weight: fires.sum(fire => if fire.hours.is_burned(cell, last) { fire.weight } else { 0 }),
    earliest: arrivals(fires, cell, last).first()?.hour,
  }
}

fn threats(fires: [PlainFire], homes: [Cell], last: Int) -> List<Threat> {
  var found = List<Threat>()
  for home_count in reverse 1..=homes.size {
    for fire in fires {
      if homes.count(home => fire.hours.is_burned(home, last)) == home_count {
        found.push(Threat { name: fire.name, home_count })
      }
    }
  }

  found
}

// `fires` has what truly happened, and `marked` has the homes as they were given.
fn expect_answers(catalog: Catalog, fires: [PlainFire], marked: [Cell], deadline: Int?) {
  last = deadline else most_hours
  shown = fires.map(fire => fire.as_shown(catalog.copy_out(fire.name)))
  map = catalog.risk_map(deadline)
  for cell in all_cells(catalog.grid()) {
    answer = catalog.risk_at(cell, deadline)
    expect answer.fires == arrivals(shown, cell, last)
    expect answer.weight == risk(shown, cell, last).weight
    expect map.at(cell) == risk(shown, cell, last)

    // Risk is never understated, and an answer that says it's exact is.
    for arrival in arrivals(fires, cell, last) {
      expect answer.fires.any(fire => fire.name == arrival.name and fire.hour <= arrival.hour)
    }

    expect answer.is_exact == (catalog.tolerance() == 0 or marked.has(cell))
    if answer.is_exact { expect answer.fires == arrivals(fires, cell, last) }
  }

  homes = all_cells(catalog.grid()).filter(cell => marked.has(cell))
  expect catalog.homes() == homes
  expect catalog.home_risks(deadline) == homes.map(home => risk(fires, home, last))
  expect catalog.worst_fires(deadline) == threats(fires, homes, last)
}

fn any_cell(grid: Grid, edit rng: random.Rng) -> Cell {
  Cell { x: rng.below(grid.width), y: rng.below(grid.height) }
}

// Up to three ragged spot fires, which may be far apart.
fn any_fire(grid: Grid, edit rng: random.Rng) -> Truth {
  sparks = List.filled_by(rng.below(4), _ => (any_cell(grid, edit rng), rng.below(3)))
  speed = 1 + rng.below(4)
  truth_of(grid, rng.below(most_hours + 1), cell => {
    lag = rng.below(2)
    sparks
      .map(((origin, start)) => {
        start + ((cell.x - origin.x).abs() + (cell.y - origin.y).abs() + lag) / speed
      })
      .min()
  })
}

fn add_by_hours(edit catalog: Catalog, fire: PlainFire) {
  var coded = catalog.new_fire()
  for hour in 0..fire.hours.hour_count {
    coded.add_hour(Area.of(catalog.grid(), cell => fire.hours.is_burned(cell, hour)))
  }

  catalog.add(fire.name, fire.weight, coded)
}

// A catalog, beside what it was made with and the fires that it should have. Each of its changes is
// made to both, if the rules allow it.
type Trial { catalog: Catalog, tolerance: Int, marked: List<Cell>, fires: List<PlainFire> = [] }

fn Trial.has(self, name: Str) -> Bool { @fires.any(fire => fire.name == name) }

fn Trial.has_room_for(self, fire: PlainFire) -> Bool { fire.weight > 0 and not @has(fire.name) }

// The call has to succeed if it's allowed, and otherwise has to be refused and change nothing.
fn expect_verdict(
  edit catalog: Catalog,
  is_allowed: Bool,
  call: fn(edit Catalog) fails CatalogError | InputError,
) {
  if is_allowed {
    expect call(edit catalog) succeeds
  } else {
    before = catalog.save()
    expect call(edit catalog) fails
    expect catalog.save() == before
  }
}

fn Trial.add(edit self, fire: PlainFire) {
  is_allowed = @has_room_for(fire)
  expect_verdict(edit @catalog, is_allowed, catalog => add_by_hours(edit catalog, fire))
  if is_allowed { @fires.push(fire) }
}

fn Trial.add_saved(edit self, fire: PlainFire, tolerance: Tolerance) {
  bytes = fire.hours.encoded(tolerance)
  is_allowed =
    @has_room_for(fire) and tolerance <= @tolerance and (tolerance == 0 or @marked.is_empty())
  expect_verdict(
    edit @catalog,
    is_allowed,
    catalog => catalog.add_saved(fire.name, fire.weight, bytes),
  )
  if is_allowed { @fires.push(fire) }
}

fn Trial.remove(edit self, name: Str) {
  is_allowed = @has(name)
  expect_verdict(edit @catalog, is_allowed, catalog => catalog.remove(name))
  @fires.retain(fire => fire.name != name)
}

fn Trial.rename(edit self, name: Str, new_name: Str) {
  is_allowed = @has(name) and (new_name == name or not @has(new_name))
  expect_verdict(edit @catalog, is_allowed, catalog => catalog.rename(name, new_name))
  if is_allowed and edit @fires.first_where(fire => fire.name == name) is some(known) {
    known.name = new_name
  }
}

fn Trial.reweigh(edit self, name: Str, weight: Int) {
  is_allowed = @has(name) and weight > 0
  expect_verdict(edit @catalog, is_allowed, catalog => catalog.reweigh(name, weight))
  if is_allowed and edit @fires.first_where(fire => fire.name == name) is some(known) {
    known.weight = weight
  }
}

fn Trial.set_aside_and_put_back(edit self, name: Str) {
  at = @fires.find_where(fire => fire.name == name) else {
    expect @catalog.copy_as_catalog(name) fails
    return
  }

  backup = @catalog.copy_as_catalog(name).save()
  @catalog.remove(name)
  @catalog.merge(Catalog.open(backup))
  @fires.push(@fires.remove(at))
}

// Merges in a batch of up to three fires, whose catalog has its own tolerance and homes.
fn Trial.merge_batch(edit self, edit rng: random.Rng) {
  grid = @catalog.grid()
  var homes = copy @marked[min(rng.below(3), @marked.size)..]
  homes.push(any_cell(grid, edit rng))
  var other = Catalog.new(grid, rng.below(@catalog.tolerance() + 2), homes)
  var batch = List<PlainFire>(), keeps_homes = true
  for number in 0..rng.below(4) {
    name = "fire {number + 3 * rng.below(8)}"
    fire = PlainFire { name, weight: 1 + rng.below(12), hours: any_fire(grid, edit rng) }
    if rng.below(4) == 0 {
      other.add_saved(name, fire.weight, fire.hours.encoded(0))
    } else {
      add_by_hours(edit other, fire)
      shown = fire.as_shown(other.copy_out(name)).hours
      burns_unmarked =
        @marked.any(home => not homes.has(home) and shown.first_hour(home) is not none)
      if other.tolerance() > 0 and burns_unmarked { keeps_homes = false }
    }

    batch.push(fire)
  }

  before = @catalog.save()
  taken = batch.first_where(fire => @has(fire.name))?.name
  if other.tolerance() > @catalog.tolerance() {
    expect @catalog.merge(other) fails :other_tolerance_too_wide(_)
  } else if taken is some(first) {
    expect @catalog.merge(other) fails :name_taken(name) and name == first
  } else if not keeps_homes {
    expect @catalog.merge(other) fails :may_be_inexact_at(_, _)
  } else {
    files = @fires.map(fire => @catalog.copy_out(fire.name))
      + batch.map(fire => other.copy_out(fire.name))
    @catalog.merge(other)
    @fires.extend(batch)
    expect @fires.map(fire => @catalog.copy_out(fire.name)) == files
    return
  }

  expect @catalog.save() == before
}

// The widths cross the 64 cell mark, where a tile ends. Half of the grids are turned on their side.
type Width = Int where 1 <= it <= 70
type Height = Int where 1 <= it <= 12
type Slack = Int where 0 <= it <= 3

test "a catalog answers as its fires do alone, whatever has been done to it" (
  width: Width,
  height: Height,
  slack: Slack,
  seed: Int,
) {
  var rng = random.new(seed)
  grid = if rng.chance(0.5) {
    Grid { width, height }
  } else {
    Grid { width: height, height: width }
  }

  marked = List.filled_by(rng.below(3) * 8, _ => any_cell(grid, edit rng))
  var trial = Trial { catalog: Catalog.new(grid, slack, marked), tolerance: slack, marked }
  for _ in 0..30 {
    name = "fire {rng.below(8)}"
    fire = PlainFire { name, weight: rng.below(12), hours: any_fire(grid, edit rng) }
    match rng.below(11) {
      0..=2 => trial.add(fire)
      3 => trial.add_saved(fire, rng.below(3))
      4 => trial.remove(name)
      5 | 6 => trial.merge_batch(edit rng)
      7 => trial.rename(name, "fire {rng.below(12)}")
      8 => trial.reweigh(name, fire.weight)
      9 => trial.set_aside_and_put_back(name)
      else => trial.catalog = Catalog.open(trial.catalog.save())
    }

    expect trial.catalog.total_weight() == trial.fires.sum(each => each.weight)
    expect trial.catalog.fires() == trial.fires.map(each => {
      ListedFire { name: each.name, weight: each.weight, hour_count: each.hours.hour_count }
    })
  }

  expect_answers(trial.catalog, trial.fires, marked, none)
  expect_answers(trial.catalog, trial.fires, marked, rng.below(most_hours))
}

// A short list may be sorted by another method than a long one.
test "ties among many fires go to the one added first, and weights add up past 32 bits" {
  grid = Grid { width: 3, height: 1 }
  var rng = random.new(1), catalog = Catalog.new(grid, 1, all_cells(grid))
  fires = List.filled_by(4400, at => {
    hours = truth_of(grid, 3, cell => rng.below(3 + cell.x))
    PlainFire { name: "{4400 - at}", weight: 1_000_000, hours }
  })

  for fire in fires { add_by_hours(edit catalog, fire) }
  expect_answers(catalog, fires, all_cells(grid), none)
}

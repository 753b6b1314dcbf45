// What a fire pays for. The rules would all hold if every hour were stored whole.

import perimeter { Cell, Grid }
import /coder/bits { Reader }
import /coder/envelope
import /coder/format { Change }
import ./plain { Truth, expect_rules, truth_of }

// What's stored for each hour, and how many bits it takes.
fn stored_hours(truth: Truth, tolerance: Int) -> List<(Change, Int)> {
  expect_rules(truth, tolerance)
  bytes = truth.encoded(tolerance)
  (header, body) = envelope.open(bytes)
  var reader = Reader.new(body)
  List.filled_by(truth.hour_count, _ => {
    start = reader.position
    change = format.get_change(edit reader, header)
    (change, reader.position - start)
  })
}

fn squared_distance(cell: Cell, x: Int, y: Int) -> Int { (cell.x - x).pow(2) + (cell.y - y).pow(2) }

// A fire that spreads at five cells an hour.
fn ring_hour(cell: Cell, x: Int, y: Int) -> Int { squared_distance(cell, x, y).isqrt() / 5 }

// A front moves right along a valley. Behind it is a ragged area of any length that has stopped.
fn valley_fire(stopped_length: Int) -> Truth {
  truth_of(Grid { width: 700, height: 30 }, 6, cell => {
    if cell.x >= 660 {
      if 10 <= cell.y < 20 { (cell.x - 660) / 6 } else { none }
    } else {
      if cell.x >= 660 - stopped_length and (cell.y - 15).abs() < 4 + cell.x % 9 { 0 } else { none }
    }
  })
}

test "a stopped stretch costs nothing, however long it is" {
  tolerance = each(0, 2)
  short = stored_hours(valley_fire(160), tolerance)
  long = stored_hours(valley_fire(650), tolerance)
  expect long[0].1 > 3 * short[0].1
  expect long[1..] == short[1..]
}

test "an hour in which nothing moves takes two bits" {
  truth =
    truth_of(Grid { width: 40, height: 40 }, 4, cell => if cell.x < cell.y { 0 } else { none })
  expect stored_hours(truth, each(0, 3))[1..].all(((_, bits)) => bits == 2)
}

test "a creeping front is stored only when it has used up the tolerance" {
  truth = truth_of(Grid { width: 30, height: 20 }, 17, cell => cell.x)
  hours = stored_hours(truth, 4)
  expect List.filled_by(17, hour => hour).filter(hour => hours[hour].1 > 2) == [0, 5, 10, 15]
}

test "a round fire grows by long runs, with no patches" {
  truth = truth_of(Grid { width: 120, height: 120 }, 10, cell => ring_hour(cell, 60, 60))
  changes = stored_hours(truth, 2)[1..].map(((change, _)) => change)
  expect changes.all(change => change.stretches.size == 1 and change.patches.is_empty())
  runs = changes.flat_map(change => change.stretches[0].runs)
  expect runs.sum(run => run.length) > 10 * runs.size
}

test "a spot fire starts as a patch, then advances, and merges with the main fire" {
  truth = truth_of(Grid { width: 140, height: 90 }, 8, cell => {
    min(ring_hour(cell, 45, 45), 3 + ring_hour(cell, 100, 45))
  })

  changes = stored_hours(truth, 2).map(((change, _)) => change)
  expect changes.map(change => change.patches.size) == [1, 0, 0, 1, 0, 0, 0, 0]
  expect changes.map(change => change.stretches.size) == [0, 1, 1, 1, 2, 2, 2, 1]
}

test "an island stays unburned as the fire passes, shrinks, and is closed by a patch" {
  truth = truth_of(Grid { width: 90, height: 50 }, 12, cell => {
    from_center = squared_distance(cell, 40, 25).isqrt()
    if from_center < 12 { 11 - from_center / 6 } else { cell.x / 10 }
  })

  changes = stored_hours(truth, 1).map(((change, _)) => change)
  expect changes[10].stretches.size == 1 and changes[10].patches.is_empty()
  expect changes[11].stretches.is_empty() and changes[11].patches.size == 1
  expect perimeter.decode(truth.encoded(1)).first_burned(Cell { x: 40, y: 25 }) == 11
}

test "a front that outruns the deepest disc is stored as a patch" {
  truth = truth_of(Grid { width: 200, height: 70 }, 2, cell => Int(cell.x >= 10))
  (change, _) = stored_hours(truth, 2)[1]
  expect change.patches.size == 1
}

test "a home costs nothing unless it would be shown burning too early" {
  truth = truth_of(Grid { width: 30, height: 20 }, 8, cell => cell.x)
  on_time = Cell { x: 5, y: 9 }
  far_away = Cell { x: 29, y: 9 }
  expect truth.encoded(4, [on_time, far_away]) == truth.encoded(4)
}

test "a stopped part of up to 256 cells is passed over, and a longer one isn't stored" {
  (gap, stretch_count) = each((256, 1), (257, 2))
  truth = truth_of(Grid { width: 700, height: 3 }, 2, cell => {
    if cell.y == 0 {
      0
    } else if cell.y == 1 and (cell.x == 9 or cell.x == 10 + gap) {
      1
    } else {
      none
    }
  })

  (change, _) = stored_hours(truth, 0)[1]
  expect change.stretches.size == stretch_count and change.patches.is_empty()
}

test "a front that moves as far as the deepest disc reaches needs no patch" {
  truth = truth_of(Grid { width: 50, height: 70 }, 2, cell => (cell.x + 22) / 32)
  (change, _) = stored_hours(truth, 0)[1]
  expect change.patches.is_empty() and change.stretches[0].runs.any(run => run.depth == 32)
}

test "a new fire whose cells only touch at their corners is one patch" {
  slope = each(1, -1)
  truth = truth_of(Grid { width: 9, height: 9 }, 1, cell => Int(cell.x - 4 != slope * (cell.y - 4)))
  (change, _) = stored_hours(truth, 0)[0]
  expect change.patches.size == 1
}

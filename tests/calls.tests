// What each call accepts and refuses.

import perimeter { Area, Cell, Encoder, Grid }
import tasks
import ./plain { truth_of, with_checksum }

const field = Grid { width: 8, height: 4 }

fn column(x: Int) -> Area { Area.of(field, cell => cell.x == x) }

test "an hour may have just its new cells" {
  var encoder = Encoder.new(field, 0)
  for x in 0..3 { encoder.add_hour(column(x)) }
  expect encoder.finish() == truth_of(field, 3, cell => cell.x).encoded()
}

test "a fire may have no hours" {
  history = perimeter.decode(Encoder.new(field, 0).finish())
  expect history.hour_count() == 0
  expect history.first_burned(Cell { x: 0, y: 0 }) is none
  expect history.restore(0) fails :no_such_hour(0)
}

test "an area on another grid is refused, and changes nothing" {
  var encoder = Encoder.new(field, 0)
  expect encoder.add_hour(Area.of(Grid { width: 4, height: 8 }, _ => true)) fails :wrong_grid(_)
  expect encoder.finish() == Encoder.new(field, 0).finish()
}

test "the first and last hours that the format allows are kept, and one more is refused" {
  var encoder = Encoder.new(field, 0)
  nothing = Area.new(field)
  encoder.add_hour(column(0))
  for _ in 1..65_534 { encoder.add_hour(nothing) }
  encoder.add_hour(column(7))
  expect encoder.add_hour(nothing) fails :too_many_hours

  history = perimeter.decode(encoder.finish())
  expect history.first_burned(Cell { x: 0, y: 0 }) == 0
  expect history.first_burned(Cell { x: 7, y: 0 }) == 65_534
}

test "a question about an hour or a place that the fire doesn't have is refused" {
  history = perimeter.decode(truth_of(field, 3, cell => cell.x).encoded())
  expect history.restore(each(-1, 3, Int.min_value())) fails :no_such_hour(_)
  expect history.first_burned(Cell { x: each(-1, 8), y: 0 }) fails :outside_grid(_)
}

test "decoding keeps to max_cells" {
  bytes = Encoder.new(field, 0).finish()
  expect perimeter.decode(bytes, max_cells: 32) succeeds
  expect perimeter.decode(bytes, max_cells: 31) fails :too_many_cells(32)
}

test "a grid that's over max_cells is refused for its size, whatever the body, and takes no memory" {
  body: List<u8> = each([1], [0], [0xff, 0xff], [])
  header: List<u8> = ['F', 'P', 'C', 1, 0xff, 0xff, 0xff, 0xff, 0, 0, 0, 0]
  bytes = with_checksum(header + body)
  tasks.isolated(limits: tasks.Limits { memory: 1 << 20 }, () => {
    expect perimeter.decode(bytes, max_cells: 1_000_000) fails :too_many_cells(4_294_836_225)
  })
}

test "a body that's too short or too long is refused, even with a good checksum" {
  bytes = truth_of(field, 3, cell => cell.x).encoded()
  unsealed = bytes[..bytes.size - 4]
  for size in 12..unsealed.size {
    expect perimeter.decode(with_checksum(unsealed[..size])) fails :damaged
  }

  expect perimeter.decode(with_checksum(unsealed + [0])) fails :damaged
}

test "a home outside the grid is refused" {
  expect Encoder.new(field, 1, [Cell { x: 8, y: 0 }]) fails :outside_grid(Cell { x: 8, y: 0 })
}

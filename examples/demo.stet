// Codes a simulated fire, draws one hour of what comes back, and asks about a few homes.

import perimeter { Area, Cell, Encoder, Grid, History }
import ./wildfire

const district = Grid { width: 96, height: 36 }
const hour_count = 72
const shown_hour = 9
const tolerance = 2
const homes = [Cell { x: 34, y: 14 }, Cell { x: 56, y: 22 }, Cell { x: 4, y: 3 }]

fn main() {
  var encoder = Encoder.new(district, tolerance, homes)
  var burned = Area.new(district), truth = Area.new(district)
  for hour, cells in wildfire.simulate(district, hour_count, 6) {
    for cell in cells { burned.burn(cell) }
    encoder.add_hour(burned)
    if hour == shown_hour { truth = burned }
  }

  bytes = encoder.finish()
  Console.print(
    "{hour_count} hours, in which {burned.cell_count()} cells burned, take {bytes.size} bytes."
  )

  history = perimeter.decode(bytes)
  Console.print("At hour {shown_hour}, # has truly burned, + was added, and H is a home:")
  draw(history.restore(shown_hour), truth)
  for home in homes {
    Console.print("The home at ({home.x}, {home.y}) {fate(history, home)}.")
  }
}

fn draw(restored: Area, truth: Area) {
  for y in 0..district.height {
    var row = ""
    for x in 0..district.width {
      cell = Cell { x, y }
      row.add(symbol(homes.has(cell), restored.has(cell), truth.has(cell)))
    }

    Console.print(row)
  }
}

table symbol(is_home: Bool, is_restored: Bool, is_true: Bool) -> Str {
  true | _     | _     => "H"
  _    | true  | true  => "#"
  _    | true  | false => "+"
  _    | false | _     => "."
}

fn fate(history: History, home: Cell) -> Text {
  if history.first_burned(home) is some(hour) { "burned in hour {hour}" } else { "never burned" }
}

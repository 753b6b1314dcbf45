// Checks that a large, patchy fire takes no more room, and little more time, with a wide tolerance.

import perimeter { Area, Cell, Encoder, Grid, Tolerance }
import /support/timing { best_times }

const district = Grid { width: 2048, height: 2048 }

const homes: List<Cell> = [
  Cell { x: 1024, y: 1024 },
  Cell { x: 1025, y: 1024 },
  Cell { x: 1500, y: 1024 },
  Cell { x: 0, y: 0 },
]

fn main() {
  hours = patchy_fire()
  (_, usual_time) = encoded(hours, 32)
  for tolerance in [33, 64, 128, 512, 4096, 65_535] {
    (bytes, time) = encoded(hours, tolerance)
    Console.print("tolerance {tolerance}: {bytes.size} bytes in {time}, against {usual_time}")
    if bytes.size > 582 { panic("it takes more room than with a tolerance of 32") }
    if time > usual_time * 3 { panic("it takes over three times as long as with 32") }

    history = perimeter.decode(bytes)
    if history.tolerance() != tolerance {
      panic("it doesn't give the tolerance that was asked for")
    }

    if homes.map(home => history.first_burned(home)) != [none, 0, 34, none] {
      panic("a home has the wrong hour")
    }
  }
}

// It spreads at 14 cells an hour, and leaves every third cell unburned.
fn patchy_fire() -> List<Area> {
  var hours = List.filled(72, Area.new(district))
  for y in 0..district.height {
    for x in 0..district.width {
      hour = ((x - 1024).pow(2) + (y - 1024).pow(2)).isqrt() / 14
      if hour < 72 and (x + 2 * y) % 3 != 0 { hours[hour].burn(Cell { x, y }) }
    }
  }

  hours
}

// Returns the coded fire, and the best time of two tries.
fn encoded(hours: [Area], tolerance: Tolerance) -> (List<u8>, Duration) {
  var bytes = List<u8>()
  best = best_times([hours], 2, areas => {
    var encoder = Encoder.new(district, tolerance, homes)
    for area in areas { encoder.add_hour(area) }
    bytes = encoder.finish()
  })

  (bytes, best[0])
}

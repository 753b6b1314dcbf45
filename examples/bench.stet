// Measures sizes and times on simulated fires. The times are for one core, and leave out
// simulating and making the areas.
//
//     bench FIRES SIDE HOURS TOLERANCE…

import parallel
import perimeter { Area, Cell, Encoder, Grid, Side, Tolerance }
import random
import /support/timing { counting_time }
import ./wildfire

data Totals {
  bytes: Int = 0,
  encoding: Duration = 0s,
  decoding: Duration = 0s,
  restoring: Duration = 0s,
}

const home_count = 1000

// How many fires are simulated at once.
const batch_size = 16

fn main() -> u8 {
  numbers = Env.args().filter_map(arg => arg.to_int())
  if numbers.size < 4 or numbers.size < Env.args().size or numbers[..3].any(n => n < 1) {
    Log.line("usage: bench FIRES SIDE HOURS TOLERANCE...")
    return 2
  }

  (fire_count, hour_count) = (numbers[0], numbers[2])
  side = Side.of(numbers[1]) else fail OutOfRange { number: numbers[1] }
  tolerances = numbers[3..].map(number => Tolerance.of(number) else fail OutOfRange { number })
  grid = Grid { width: side, height: side }
  var rng = random.new(1)
  homes = List.filled_by(home_count, _ => Cell { x: rng.below(side), y: rng.below(side) })

  var totals = List.filled(tolerances.size, Totals {}), burned_cells = 0
  for first in 0..fire_count by batch_size {
    count = min(batch_size, fire_count - first)
    for fire in parallel.filled_by(count, at => wildfire.simulate(grid, hour_count, first + at)) {
      burned_cells += fire.sum(cells => cells.size)
      for at, tolerance in tolerances { measure(grid, fire, tolerance, homes, edit totals[at]) }
    }
  }

  Console.print("The average fire burns {burned_cells / fire_count} cells.")
  for at, total in totals {
    Console.print(
      "tolerance {tolerances[at]}: {total.bytes / fire_count} bytes, "
        + "encode {total.encoding / fire_count}, decode {total.decoding / fire_count}, "
        + "restore an hour {total.restoring / fire_count}"
    )
  }

  0
}

data OutOfRange { number: Int }

fn measure(
  grid: Grid,
  fire: [List<Cell>],
  tolerance: Tolerance,
  homes: [Cell],
  edit totals: Totals,
) {
  var area = Area.new(grid)
  var encoder = counting_time(edit totals.encoding, () => Encoder.new(grid, tolerance, homes))
  for cells in fire {
    for cell in cells { area.burn(cell) }
    counting_time(edit totals.encoding, () => encoder.add_hour(area))
  }

  start = Clock.monotonic()
  bytes = encoder.finish()
  totals.encoding += Clock.monotonic() - start
  totals.bytes += bytes.size

  history = counting_time(edit totals.decoding, () => perimeter.decode(bytes))
  last = counting_time(edit totals.restoring, () => history.restore(fire.size - 1))
  if last.cell_count() < area.cell_count() { panic("burned cells were lost") }
}

// A slow decoder that's written from FORMAT.md, and uses none of the package's code. It works a bit
// and a cell at a time, and takes the header and the checksum on trust.

pub data Refused {}

// Returns each cell's hour of first burning, row by row.
pub fn first_hours(bytes: [u8]) -> List<Int?> fails Refused {
  [width, height, tolerance, hour_count] =
    [4, 6, 8, 10].map(at => Int(bytes.load_le16(at))) else panic("there are four")
  if width * height > 1 << 20 { fail Refused {} }  // It's only for small grids.

  var bits = Bits { bytes: bytes[12..bytes.size - 4], at: 0 }
  var land = Land { width, height, hours: List.filled(width * height, none) }
  for hour in 0..hour_count {
    for _ in 0..bits.code(0) { land.read_stretch(edit bits, hour, tolerance) }
    var top = 0
    for _ in 0..bits.code(0) {
      top += bits.code(2)
      land.read_patch(edit bits, hour, top)
    }
  }

  count = bits.code(0)
  var at = -1
  for _ in 0..count {
    at += 1 + bits.code(min(width_in_bits(width * height / (count + 1) / 4), 16))
    hour = bits.below(hour_count + 1)
    if at >= width * height { fail Refused {} }
    land.hours[at] = if hour == hour_count { none } else { hour }
  }

  while bits.at % 8 != 0 {
    if bits.next() != 0 { fail Refused {} }
  }

  if bits.at != 8 * bits.bytes.size { fail Refused {} }
  land.hours
}

type Bits { bytes: [u8], at: Int }

fn Bits.next(edit self) -> Int {
  byte = @bytes.get(@at / 8) else fail Refused {}
  @at += 1
  Int(byte >> ((@at - 1) % 8)) % 2
}

fn Bits.fixed(edit self, width: Int) -> Int {
  var number = 0
  for bit in 0..width { number += @next() << bit }
  number
}

fn Bits.below(edit self, limit: Int) -> Int {
  number = @fixed(width_in_bits(limit - 1))
  if number >= limit { fail Refused {} }
  number
}

fn Bits.code(edit self, order: Int) -> Int {
  var width = order
  while @next() == 0 { width += 1 }
  if width > 40 { fail Refused {} }
  (1 << width) + @fixed(width) - (1 << order)
}

fn Bits.signed(edit self, order: Int) -> Int {
  number = @code(order)
  if number % 2 == 0 { number / 2 } else { -(number + 1) / 2 }
}

fn width_in_bits(number: Int) -> Int {
  if number == 0 { 0 } else { 1 + width_in_bits(number / 2) }
}

type Land { width: Int, height: Int, hours: List<Int?> }
data Spot { x: Int, y: Int, wall: Int }

fn Spot.toward(self, direction: Int) -> Spot {
  match direction % 4 {
    0 => Spot { ..self, x: @x + 1 }
    1 => Spot { ..self, y: @y + 1 }
    2 => Spot { ..self, x: @x - 1 }
    else => Spot { ..self, y: @y - 1 }
  }
}

fn Land.has(self, x: Int, y: Int) -> Bool { 0 <= x < @width and 0 <= y < @height }

fn Land.burned_before(self, spot: Spot, hour: Int) -> Bool {
  not @has(spot.x, spot.y) or (@hours[spot.y * @width + spot.x] is some(first) and first < hour)
}

fn Land.burn(edit self, x: Int, y: Int, hour: Int) {
  if @hours[y * @width + x] is none { @hours[y * @width + x] = hour }
}

// Follows the wall a side at a time, and lists a cell each time that it steps onto one.
fn Land.loop_from(self, start: Spot, hour: Int) -> List<Spot> {
  var places = [start].list(), spot = start
  loop {
    ahead = spot.toward(spot.wall + 1)
    if @burned_before(ahead, hour) {
      spot.wall = (spot.wall + 1) % 4
    } else {
      corner = Spot { ..ahead.toward(spot.wall), wall: (spot.wall + 3) % 4 }
      spot = if @burned_before(corner, hour) { copy ahead } else { copy corner }
      places.push(spot)
    }

    // Unless it never moved, it has listed the first cell twice.
    if spot == start { return places.first_items(max(places.size - 1, 1)).list() }
  }
}

fn Land.read_stretch(edit self, edit bits: Bits, hour: Int, tolerance: Int) {
  start = Spot { x: bits.below(@width), y: bits.below(@height), wall: bits.below(4) }
  if @burned_before(start, hour) or not @burned_before(start.toward(start.wall), hour) {
    fail Refused {}
  }

  places = @loop_from(start, hour)
  var at = 0, depth = 1
  for _ in 0..=bits.code(2) {
    if bits.below(2) == 1 { at += bits.code(2) + 1 }
    length = bits.code(min(width_in_bits(tolerance), 6)) + 1
    depth += bits.signed(1)
    if at + length > places.size or depth < 1 or depth > 32 { fail Refused {} }
    for place in places[at..at + length] {
      for dy in -depth..=depth {
        for dx in -depth..=depth {
          is_in_disc = 4 * (dx * dx + dy * dy) < (2 * depth - 1).pow(2)
          if is_in_disc and @has(place.x + dx, place.y + dy) {
            @burn(place.x + dx, place.y + dy, hour)
          }
        }
      }
    }

    at += length
  }
}

fn Land.read_patch(edit self, edit bits: Bits, hour: Int, top: Int) {
  var left = bits.below(@width), right = left, y = top
  for _ in 0..=bits.code(0) {
    left += bits.signed(0)
    right += bits.signed(0)
    for _ in 0..=bits.code(0) {
      if left >= right or not @has(left, y) or not @has(right - 1, y) { fail Refused {} }
      for x in left..right { @burn(x, y, hour) }
      y += 1
    }
  }
}

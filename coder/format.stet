// Writes and reads a file's body. FORMAT.md describes the bits.

import cursor/low_bits { Writer }
import ./bitmap { Bitmap }
import ./bits { Malformed, Reader }
import ./disc { max_depth }
import ./edge { Place }
import ./envelope { Header, Tolerance }
import ./grid { Cell, Grid, Rectangle }
import ./homes { Correction }
import ./numbers { Order }
import ./patches { Patch, patches_fit, patches_paint }
import ./runs { Run, Stretch, place_count }

pub data Change { stretches: List<Stretch>, patches: List<Patch> }

// Whether the format can hold it.
pub spec fn Change.fits(self, grid: Grid) -> Bool {
  (every stretch in @stretches { stretch.fits(grid) }) and patches_fit(@patches, grid)
}

// Whether it can be painted on one hour's unburned cells, and then leaves the next's.
pub spec fn Change.leads(self, before: Bitmap, after: Bitmap) -> Bool {
  @fits(before.grid)
    and after.grid == before.grid
    and (every stretch in @stretches { stretch.follows(before) })
    and every cell: Cell {
      after.holds(cell) == (before.holds(cell) and not @paints(before, cell))
    }
}

spec fn Change.paints(self, unburned: Bitmap, cell: Cell) -> Bool {
  (any stretch in @stretches { stretch.paints(unburned, cell) }) or patches_paint(@patches, cell)
}

// The order of each field's code.
const count_order = 0
const run_count_order = 2
const skip_order = 2
const depth_order = 1
const row_gap_order = 2
const band_height_order = 0
const band_side_order = 0

// A wider tolerance makes for longer runs.
fn length_order(tolerance: Tolerance) -> Order { min(u64(tolerance).bit_width(), 6) }

pub fn put_change(edit writer: Writer, change: Change, header: Header) {
  numbers.put(edit writer, change.stretches.size, count_order)
  for stretch in change.stretches { put_stretch(edit writer, stretch, header) }

  numbers.put(edit writer, change.patches.size, count_order)
  var previous_top = 0
  for patch in change.patches {
    top = patch.bands[0].top
    numbers.put(edit writer, top - previous_top, row_gap_order)
    put_patch(edit writer, patch, header.grid)
    previous_top = top
  }
}

pub fn get_change(edit reader: Reader, header: Header) -> Change fails Malformed {
  claim never panics
  claim if succeeds { result.fits(header.grid) }

  var stretches = List<Stretch>()
  for _ in 0..numbers.get(edit reader, count_order) {
    invariant every stretch in stretches { stretch.fits(header.grid) }

    stretches.push(get_stretch(edit reader, header))
  }

  var patches = List<Patch>(), top = 0
  for _ in 0..numbers.get(edit reader, count_order) {
    invariant Change { stretches, patches }.fits(header.grid)
    invariant patches.is_empty() or patches[patches.size - 1].bands[0].top == top

    top += numbers.get(edit reader, row_gap_order)
    if top >= header.grid.height { fail Malformed {} }
    patches.push(get_patch(edit reader, top, header.grid))
  }

  Change { stretches, patches }
}

fn put_stretch(edit writer: Writer, stretch: Stretch, header: Header) {
  bits.put(edit writer, stretch.start.cell.x, bits_for(header.grid.width))
  bits.put(edit writer, stretch.start.cell.y, bits_for(header.grid.height))
  bits.put(edit writer, stretch.start.wall, 2)
  numbers.put(edit writer, stretch.runs.size - 1, run_count_order)
  var depth = 1
  for run in stretch.runs {
    bits.put(edit writer, Int(run.skip > 0), 1)
    if run.skip > 0 { numbers.put(edit writer, run.skip - 1, skip_order) }
    numbers.put(edit writer, run.length - 1, length_order(header.tolerance))
    numbers.put_signed(edit writer, run.depth - depth, depth_order)
    depth = run.depth
  }
}

fn get_stretch(edit reader: Reader, header: Header) -> Stretch fails Malformed {
  claim if succeeds { result.fits(header.grid) }

  x = reader.get(bits_for(header.grid.width))
  y = reader.get(bits_for(header.grid.height))
  start = Place { cell: Cell { x, y }, wall: reader.get(2) }
  if not header.grid.has(start.cell) { fail Malformed {} }

  // No edge has more than four places for each cell.
  var runs = List<Run>(), depth = 1, places_left = 4 * header.grid.cell_count()
  for done in 0..numbers.get(edit reader, run_count_order) + 1 {
    invariant places_left == 4 * header.grid.cell_count() - place_count(runs)
    invariant runs.size == done and done <= place_count(runs)
    invariant every run in runs { run.length > 0 and run.depth > 0 }

    has_skip = reader.get(1) == 1
    skip = if has_skip { numbers.get(edit reader, skip_order) + 1 } else { 0 }
    length = numbers.get(edit reader, length_order(header.tolerance)) + 1
    depth += numbers.get_signed(edit reader, depth_order)
    places_left -= skip + length
    if places_left < 0 or not (1 <= depth <= max_depth) { fail Malformed {} }
    runs.push(Run { skip, length, depth })
  }

  Stretch { start, runs }
}

fn put_patch(edit writer: Writer, patch: Patch, grid: Grid) {
  var left = patch.bands[0].left, right = left
  bits.put(edit writer, left, bits_for(grid.width))
  numbers.put(edit writer, patch.bands.size - 1, count_order)
  for band in patch.bands {
    numbers.put_signed(edit writer, band.left - left, band_side_order)
    numbers.put_signed(edit writer, band.right - right, band_side_order)
    numbers.put(edit writer, band.bottom - band.top - 1, band_height_order)
    (left, right) = (band.left, band.right)
  }
}

fn get_patch(edit reader: Reader, top: Int, grid: Grid) -> Patch fails Malformed {
  require 0 <= top < grid.height

  // No file can make the decoder paint outside the grid.
  claim if succeeds { result.fits(grid) and result.bands[0].top == top }

  left = reader.get(bits_for(grid.width))
  var bands = List<Rectangle>(), band = Rectangle { left, right: left, top, bottom: top }
  for done in 0..numbers.get(edit reader, count_order) + 1 {
    invariant bands.size == done
    invariant if done == 0 {
      band.bottom == top
    } else {
      Patch { bands }.fits(grid) and bands[0].top == top and band == bands[done - 1]
    }

    band.left += numbers.get_signed(edit reader, band_side_order)
    band.right += numbers.get_signed(edit reader, band_side_order)
    band.top = band.bottom
    band.bottom += numbers.get(edit reader, band_height_order) + 1
    if not band.fits(grid) { fail Malformed {} }
    bands.push(band)
  }

  Patch { bands }
}

// The corrections must be row by row, with none repeated.
pub fn put_corrections(edit writer: Writer, corrections: [Correction], header: Header) {
  numbers.put(edit writer, corrections.size, count_order)
  order = home_gap_order(corrections.size, header.grid)
  var next = 0
  for correction in corrections {
    index = header.grid.index_of(correction.cell)
    numbers.put(edit writer, index - next, order)
    bits.put(edit writer, correction.hour else header.hour_count, bits_for(header.hour_count + 1))
    next = index + 1
  }
}

pub fn get_corrections(edit reader: Reader, header: Header) -> List<Correction> fails Malformed {
  claim never panics
  claim if succeeds {
    every correction in result { correction.fits(header) }
  }

  count = numbers.get(edit reader, count_order)
  order = home_gap_order(count, header.grid)
  var corrections = List<Correction>(), next = 0
  for _ in 0..count {
    index = next + numbers.get(edit reader, order)
    hour = reader.get(bits_for(header.hour_count + 1))
    if index >= header.grid.cell_count() or hour > header.hour_count { fail Malformed {} }
    cell = Cell { x: index % header.grid.width, y: index / header.grid.width }
    corrections.push(Correction { cell, hour: if hour < header.hour_count { hour } else { none } })
    next = index + 1
  }

  corrections
}

// Homes cluster, so most gaps between them are well under the average.
fn home_gap_order(count: Size, grid: Grid) -> Order {
  min(u64(grid.cell_count() / (count + 1) / 4).bit_width(), 16)
}

// How many bits it takes to write any number below `limit`.
fn bits_for(limit: Int) -> Int {
  require 1 <= limit <= 1 << 16

  u64(limit - 1).bit_width()
}

// Writes and reads a file's body. FORMAT.md describes the bits.

part proofs/format

import cursor/low_bits { Writer }
import ./bitmap { Bitmap }
import ./bits { Malformed, Reader, Width, fixed_bits, written }
import ./disc { Depth, max_depth }
import ./edge { Place }
import ./envelope { Header, Tolerance }
import ./grid { Cell, Grid, Rectangle, position_of }
import ./homes { Correction }
import ./numbers { Order, code_bits, signed_bits }
import ./patches { Patch, patches_fit, patches_paint }
import ./runs { Run, Stretch, place_count }

pub data Change { stretches: List<Stretch>, patches: List<Patch> }

pub fn Change.is_empty(self) -> Bool { @stretches.is_empty() and @patches.is_empty() }

// Whether the format can hold it.
pub spec fn Change.fits(self, grid: Grid) -> Bool {
  stretches_fit(@stretches, grid) and patches_fit(@patches, grid)
}

spec fn stretches_fit(stretches: [Stretch], grid: Grid) -> Bool {
  every stretch in stretches { stretch.fits(grid) }
}

pub spec fn corrections_fit(corrections: [Correction], header: Header) -> Bool {
  every correction in corrections { correction.fits(header) }
}

// Whether it can be painted on one hour's unburned cells, and then leaves the next's.
pub spec fn Change.leads(self, before: Bitmap, after: Bitmap) -> Bool {
  @fits(before.grid) and after.grid == before.grid and @follows(before) and every cell: Cell {
    after.holds(cell) == (before.holds(cell) and not @paints(before, cell))
  }
}

pub spec fn Change.follows(self, unburned: Bitmap) -> Bool {
  every stretch in @stretches { stretch.follows(unburned) }
}

spec fn Change.paints(self, unburned: Bitmap, cell: Cell) -> Bool {
  (any stretch in @stretches { stretch.paints(unburned, cell) }) or patches_paint(@patches, cell)
}

// The order of each field's code.
const count_order = 0
const run_count_order = 2
const skip_order = 2
const depth_order = 1
const row_gap_order = 2
const band_height_order = 0
const band_side_order = 0

// A wider tolerance makes for longer runs.
fn length_order(tolerance: Tolerance) -> Order { min(u64(tolerance).bit_width(), 6) }

pub fn put_change(edit writer: Writer, change: Change, header: Header) {
  claim written(writer) == written(old writer) + change_bits(change, header.grid, header.tolerance)
  claim if change.is_empty() { written(writer).size == written(old writer).size + 2 }

  put_stretches(edit writer, change.stretches, header.grid, header.tolerance)
  put_patches(edit writer, change.patches, header.grid)
}

pub fn get_change(edit reader: Reader, header: Header) -> Change fails Malformed {
  claim never panics
  claim if succeeds { result.fits(header.grid) }
  claim every change: Change {
    own = change_bits(change, header.grid, header.tolerance)
    if change.fits(header.grid) and (old reader).has_next(own) {
      succeeds and result == change and (old reader).rest() == own + reader.rest()
    }
  }

  stretches = get_stretches(edit reader, header.grid, header.tolerance)
  Change { stretches, patches: get_patches(edit reader, header.grid) }
}

// ## Stretches

fn put_stretches(edit writer: Writer, stretches: [Stretch], grid: Grid, tolerance: Tolerance) {
  spec all = written(old writer) + all_stretches_bits(stretches, grid, tolerance)

  claim written(writer) == all

  numbers.put(edit writer, stretches.size, count_order)
  for done, stretch in stretches {
    invariant written(writer) + stretches_bits(stretches, done, grid, tolerance) == all

    put_stretch(edit writer, stretch, grid, tolerance)
  }
}

fn get_stretches(edit reader: Reader, grid: Grid, tolerance: Tolerance) -> List<Stretch>
    fails Malformed {
  claim never panics
  claim if succeeds { stretches_fit(result, grid) }
  claim every stretches: List<Stretch> {
    own = all_stretches_bits(stretches, grid, tolerance)
    if stretches_fit(stretches, grid) and (old reader).has_next(own) {
      succeeds and result == stretches and (old reader).rest() == own + reader.rest()
    }
  }

  count = numbers.get(edit reader, count_order)
  var found = List<Stretch>()
  for done in 0..count {
    invariant stretches_fit(found, grid)
    invariant every stretches: List<Stretch> {
      own = all_stretches_bits(stretches, grid, tolerance)
      if stretches_fit(stretches, grid) and (old reader).has_next(own) {
        count == stretches.size
          and found == stretches[..done]
          and reader.rest()
            == stretches_bits(stretches, done, grid, tolerance) + (old reader).rest()[own.size..]
      }
    }

    found.push(get_stretch(edit reader, grid, tolerance))
  }

  found
}

fn put_stretch(edit writer: Writer, stretch: Stretch, grid: Grid, tolerance: Tolerance) {
  spec all = written(old writer) + stretch_bits(stretch, grid, tolerance)

  claim written(writer) == all

  bits.put(edit writer, stretch.start.cell.x, bits_for(grid.width))
  bits.put(edit writer, stretch.start.cell.y, bits_for(grid.height))
  bits.put(edit writer, stretch.start.wall, 2)
  numbers.put(edit writer, stretch.runs.size - 1, run_count_order)
  var depth: Depth = 1
  for done, run in stretch.runs {
    invariant written(writer) + runs_bits(stretch.runs, done, tolerance) == all
    invariant depth == depth_before(stretch.runs, done)

    put_run(edit writer, run, depth, tolerance)
    depth = run.depth
  }
}

fn get_stretch(edit reader: Reader, grid: Grid, tolerance: Tolerance) -> Stretch fails Malformed {
  claim never panics
  claim if succeeds { result.fits(grid) }
  claim every stretch: Stretch {
    own = stretch_bits(stretch, grid, tolerance)
    if stretch.fits(grid) and (old reader).has_next(own) {
      succeeds and result == stretch and (old reader).rest() == own + reader.rest()
    }
  }

  start = get_place(edit reader, grid)
  count = numbers.get(edit reader, run_count_order) + 1

  // No edge has more than four places for each cell.
  var runs = List<Run>(), depth: Depth = 1, places_left = 4 * grid.cell_count()
  for done in 0..count {
    invariant 0 <= places_left and places_left == 4 * grid.cell_count() - place_count(runs)
    invariant runs.size == done and done <= place_count(runs) and depth == depth_before(runs, done)
    invariant every run in runs { run.length > 0 and run.depth > 0 }
    invariant every stretch: Stretch {
      own = stretch_bits(stretch, grid, tolerance)
      if stretch.fits(grid) and (old reader).has_next(own) {
        start == stretch.start
          and count == stretch.runs.size
          and runs == stretch.runs[..done]
          and reader.rest()
            == runs_bits(stretch.runs, done, tolerance) + (old reader).rest()[own.size..]
      }
    }

    run = get_run(edit reader, depth, tolerance)
    depth = run.depth
    places_left -= run.skip + run.length
    prove every stretch: Stretch {
      if done < stretch.runs.size {
        place_count(stretch.runs[..done]) + stretch.runs[done].skip + stretch.runs[done].length
          <= place_count(stretch.runs)
      }
    }

    if places_left < 0 { fail Malformed {} }
    runs.push(run)
  }

  Stretch { start, runs }
}

fn get_place(edit reader: Reader, grid: Grid) -> Place fails Malformed {
  claim never panics
  claim if succeeds { grid.has(result.cell) }
  claim every place: Place {
    own = place_bits(place, grid)
    if grid.has(place.cell) and (old reader).has_next(own) {
      succeeds and result == place and (old reader).rest() == own + reader.rest()
    }
  }

  x = get_below(edit reader, grid.width)
  y = get_below(edit reader, grid.height)
  Place { cell: Cell { x, y }, wall: reader.get(2) }
}

fn put_run(edit writer: Writer, run: Run, previous_depth: Depth, tolerance: Tolerance) {
  claim written(writer) == written(old writer) + run_bits(run, previous_depth, tolerance)

  bits.put(edit writer, Int(run.skip > 0), 1)
  if run.skip > 0 { numbers.put(edit writer, run.skip - 1, skip_order) }
  numbers.put(edit writer, run.length - 1, length_order(tolerance))
  numbers.put_signed(edit writer, run.depth - previous_depth, depth_order)
}

fn get_run(edit reader: Reader, previous_depth: Depth, tolerance: Tolerance) -> Run
    fails Malformed {
  claim never panics
  claim if succeeds { result.length > 0 and result.depth > 0 }
  claim every run: Run {
    own = run_bits(run, previous_depth, tolerance)
    if run.depth > 0 and (old reader).has_next(own) {
      succeeds and result == run and (old reader).rest() == own + reader.rest()
    }
  }

  skip = get_skip(edit reader)
  length = numbers.get(edit reader, length_order(tolerance)) + 1
  depth = previous_depth + numbers.get_signed(edit reader, depth_order)
  if not (1 <= depth <= max_depth) { fail Malformed {} }
  Run { skip, length, depth }
}

fn get_skip(edit reader: Reader) -> Size fails Malformed {
  claim never panics
  claim every skip: Size {
    if (old reader).has_next(skip_bits(skip)) {
      succeeds and result == skip and (old reader).rest() == skip_bits(skip) + reader.rest()
    }
  }

  if reader.get(1) == 1 { numbers.get(edit reader, skip_order) + 1 } else { 0 }
}

// ## Patches

fn put_patches(edit writer: Writer, patches: [Patch], grid: Grid) {
  spec all = written(old writer) + all_patches_bits(patches, grid)

  claim written(writer) == all

  numbers.put(edit writer, patches.size, count_order)
  var previous_top = 0
  for done, patch in patches {
    invariant written(writer) + patches_bits(patches, done, grid) == all
    invariant previous_top == top_of(patches, done - 1)

    top = patch.bands[0].top
    numbers.put(edit writer, top - previous_top, row_gap_order)
    put_patch(edit writer, patch, grid)
    previous_top = top
  }
}

fn get_patches(edit reader: Reader, grid: Grid) -> List<Patch> fails Malformed {
  claim never panics
  claim if succeeds { patches_fit(result, grid) }
  claim every patches: List<Patch> {
    own = all_patches_bits(patches, grid)
    if patches_fit(patches, grid) and (old reader).has_next(own) {
      succeeds and result == patches and (old reader).rest() == own + reader.rest()
    }
  }

  count = numbers.get(edit reader, count_order)
  var found = List<Patch>(), top = 0
  for done in 0..count {
    invariant patches_fit(found, grid) and found.size == done and top == top_of(found, done - 1)
    invariant every patches: List<Patch> {
      own = all_patches_bits(patches, grid)
      if patches_fit(patches, grid) and (old reader).has_next(own) {
        count == patches.size
          and found == patches[..done]
          and reader.rest() == patches_bits(patches, done, grid) + (old reader).rest()[own.size..]
      }
    }

    top += numbers.get(edit reader, row_gap_order)
    if top >= grid.height { fail Malformed {} }
    found.push(get_patch(edit reader, top, grid))
  }

  found
}

fn put_patch(edit writer: Writer, patch: Patch, grid: Grid) {
  spec all = written(old writer) + patch_bits(patch, grid)

  claim written(writer) == all

  first = patch.bands[0]
  bits.put(edit writer, first.left, bits_for(grid.width))
  numbers.put(edit writer, patch.bands.size - 1, count_order)
  var previous = Rectangle { ..first, right: first.left, bottom: first.top }
  for done, band in patch.bands {
    invariant written(writer) + bands_bits(patch.bands, done) == all
    invariant previous == band_before(patch.bands, done)

    numbers.put_signed(edit writer, band.left - previous.left, band_side_order)
    numbers.put_signed(edit writer, band.right - previous.right, band_side_order)
    numbers.put(edit writer, band.bottom - band.top - 1, band_height_order)
    previous = band
  }
}

fn get_patch(edit reader: Reader, top: Int, grid: Grid) -> Patch fails Malformed {
  require 0 <= top < grid.height

  claim never panics

  // No file can make the decoder paint outside the grid.
  claim if succeeds { result.fits(grid) and result.bands[0].top == top }
  claim every patch: Patch {
    own = patch_bits(patch, grid)
    if patch.fits(grid) and patch.bands[0].top == top and (old reader).has_next(own) {
      succeeds and result == patch and (old reader).rest() == own + reader.rest()
    }
  }

  left = get_below(edit reader, grid.width)
  count = numbers.get(edit reader, count_order) + 1
  var bands = List<Rectangle>(), band = Rectangle { left, right: left, top, bottom: top }
  for done in 0..count {
    invariant bands.size == done and is_small(band)
    invariant if done == 0 {
      band.bottom == top
    } else {
      Patch { bands }.fits(grid) and bands[0].top == top and band == bands[done - 1]
    }

    invariant every patch: Patch {
      own = patch_bits(patch, grid)
      if patch.fits(grid) and patch.bands[0].top == top and (old reader).has_next(own) {
        count == patch.bands.size
          and bands == patch.bands[..done]
          and band == band_before(patch.bands, done)
          and reader.rest() == bands_bits(patch.bands, done) + (old reader).rest()[own.size..]
      }
    }

    band = get_band(edit reader, band, grid)
    bands.push(band)
  }

  Patch { bands }
}

fn get_band(edit reader: Reader, previous: Rectangle, grid: Grid) -> Rectangle fails Malformed {
  proved require is_small(previous)

  claim never panics
  claim if succeeds { result.fits(grid) and result.top == previous.bottom }
  claim every band: Rectangle {
    own = band_bits(band, previous)
    if band.fits(grid) and band.top == previous.bottom and (old reader).has_next(own) {
      succeeds and result == band and (old reader).rest() == own + reader.rest()
    }
  }

  left = previous.left + numbers.get_signed(edit reader, band_side_order)
  right = previous.right + numbers.get_signed(edit reader, band_side_order)
  height = numbers.get(edit reader, band_height_order) + 1
  band = Rectangle { left, right, top: previous.bottom, bottom: previous.bottom + height }
  if not band.fits(grid) { fail Malformed {} }
  band
}

spec fn is_small(band: Rectangle) -> Bool {
  0 <= band.left < 1 << 16 and 0 <= band.right < 1 << 16 and 0 <= band.bottom < 1 << 16
}

// ## The homes' corrections

// The corrections must be row by row, with none repeated.
pub fn put_corrections(edit writer: Writer, corrections: [Correction], header: Header) {
  claim written(writer) == written(old writer) + all_corrections_bits(corrections, header)

  numbers.put(edit writer, corrections.size, count_order)
  order = home_gap_order(corrections.size, header.grid)
  var next = 0
  for done, correction in corrections {
    invariant written(writer) + corrections_bits(corrections, done, header)
      == written(old writer) + all_corrections_bits(corrections, header)
    invariant next == position_after(corrections, done - 1, header.grid)

    index = header.grid.index_of(correction.cell)
    numbers.put(edit writer, index - next, order)
    bits.put(edit writer, correction.hour else header.hour_count, bits_for(header.hour_count + 1))
    next = index + 1
  }
}

pub fn get_corrections(edit reader: Reader, header: Header) -> List<Correction> fails Malformed {
  claim never panics
  claim if succeeds { corrections_fit(result, header) }
  claim every corrections: List<Correction> {
    own = all_corrections_bits(corrections, header)
    if corrections_fit(corrections, header) and (old reader).has_next(own) {
      succeeds and result == corrections and (old reader).rest() == own + reader.rest()
    }
  }

  count = numbers.get(edit reader, count_order)
  order = home_gap_order(count, header.grid)
  var found = List<Correction>(), next: Size = 0
  for done in 0..count {
    invariant corrections_fit(found, header) and found.size == done
    invariant next == position_after(found, done - 1, header.grid)
    invariant every corrections: List<Correction> {
      own = all_corrections_bits(corrections, header)
      if corrections_fit(corrections, header) and (old reader).has_next(own) {
        count == corrections.size
          and found == corrections[..done]
          and reader.rest()
            == corrections_bits(corrections, done, header) + (old reader).rest()[own.size..]
      }
    }

    correction = get_correction(edit reader, next, order, header)
    found.push(correction)
    next = header.grid.index_of(correction.cell) + 1
  }

  found
}

fn get_correction(edit reader: Reader, next: Size, order: Order, header: Header) -> Correction
    fails Malformed {
  claim never panics
  claim if succeeds { result.fits(header) }
  claim every correction: Correction {
    own = correction_bits(correction, next, order, header)
    if correction.fits(header) and (old reader).has_next(own) {
      succeeds and result == correction and (old reader).rest() == own + reader.rest()
    }
  }

  index = next + numbers.get(edit reader, order)
  hour = get_below(edit reader, header.hour_count + 1)
  if index >= header.grid.cell_count() { fail Malformed {} }
  Correction {
    cell: header.grid.cell_at(index),
    hour: if hour < header.hour_count { hour } else { none },
  }
}

// Homes cluster, so most gaps between them are well under the average.
fn home_gap_order(count: Size, grid: Grid) -> Order {
  min(u64(grid.cell_count() / (count + 1) / 4).bit_width(), 16)
}

// Reads FORMAT.md's `below(limit)`. Its bits can hold larger numbers too, which are refused.
inline fn get_below(edit reader: Reader, limit: Int) -> Int fails Malformed {
  proved require 1 <= limit <= 1 << 16

  claim never panics
  claim if succeeds { 0 <= result < limit }
  claim every number in 0..limit {
    own = fixed_bits(number, bits_for(limit))
    if (old reader).has_next(own) {
      succeeds and result == number and (old reader).rest() == own + reader.rest()
    }
  }

  found = reader.get(bits_for(limit))
  if found >= limit { fail Malformed {} }
  found
}

// How many bits it takes to write any number below `limit`.
fn bits_for(limit: Int) -> Width {
  require 1 <= limit <= 1 << 16

  claim result <= 16 and limit <= pow2(result)

  u64(limit - 1).bit_width()
}

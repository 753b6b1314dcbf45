// Writes and reads what changed in one hour. FORMAT.md describes the bits.

import cursor/low_bits { Reader, Writer }
import ./grid { Grid, Rectangle }
import ./numbers { Malformed }
import ./patches { Patch }

pub data Change { patches: List<Patch> }

// The order of each field's code.
const count_order = 0
const row_gap_order = 2
const band_height_order = 0
const band_side_order = 1

pub fn put_change(edit writer: Writer, change: Change, grid: Grid) {
  numbers.put(edit writer, change.patches.size, count_order)
  var previous_top = 0
  for patch in change.patches {
    top = patch.bands[0].top
    numbers.put(edit writer, top - previous_top, row_gap_order)
    put_patch(edit writer, patch, grid)
    previous_top = top
  }
}

pub fn get_change(edit reader: Reader, grid: Grid) -> Change fails Malformed {
  var patches = List<Patch>(), top = 0
  for _ in 0..numbers.get(edit reader, count_order) {
    top += numbers.get(edit reader, row_gap_order)
    if top >= grid.height { fail Malformed {} }
    patches.push(get_patch(edit reader, top, grid))
  }

  Change { patches }
}

fn put_patch(edit writer: Writer, patch: Patch, grid: Grid) {
  var left = patch.bands[0].left, right = left
  writer.put(left, bits_for(grid.width))
  numbers.put(edit writer, patch.bands.size - 1, count_order)
  for band in patch.bands {
    numbers.put_signed(edit writer, band.left - left, band_side_order)
    numbers.put_signed(edit writer, band.right - right, band_side_order)
    numbers.put(edit writer, band.bottom - band.top - 1, band_height_order)
    (left, right) = (band.left, band.right)
  }
}

fn get_patch(edit reader: Reader, top: Int, grid: Grid) -> Patch fails Malformed {
  require 0 <= top < grid.height

  // No file can make the decoder paint outside the grid.
  claim if succeeds {
    every band in result.bands { band.fits(grid) }
  }

  left = numbers.get_fixed(edit reader, bits_for(grid.width))
  var bands = List<Rectangle>(), band = Rectangle { left, right: left, top, bottom: top }
  for _ in 0..=numbers.get(edit reader, count_order) {
    band.left += numbers.get_signed(edit reader, band_side_order)
    band.right += numbers.get_signed(edit reader, band_side_order)
    band.top = band.bottom
    band.bottom += numbers.get(edit reader, band_height_order) + 1
    if not band.fits(grid) { fail Malformed {} }
    bands.push(band)
  }

  Patch { bands }
}

// How many bits it takes to write any number below `limit`.
fn bits_for(limit: Int) -> Int {
  require 1 <= limit <= 1 << 16

  u64(limit - 1).bit_width()
}

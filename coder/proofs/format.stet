// The bits of each part of a file's body. Each writer claims to add its part's bits. Each reader
// claims that if they come next, it returns the same value and moves past them.
//
// A list's bits are given from one of its items on, as its loops need.

part of format

pub spec fn change_bits(change: Change, grid: Grid, tolerance: Tolerance) -> [Int] {
  opaque

  all_stretches_bits(change.stretches, grid, tolerance) + all_patches_bits(change.patches, grid)
}

spec fn all_stretches_bits(stretches: [Stretch], grid: Grid, tolerance: Tolerance) -> [Int] {
  code_bits(stretches.size, count_order) + stretches_bits(stretches, 0, grid, tolerance)
}

spec fn stretches_bits(stretches: [Stretch], from: Int, grid: Grid, tolerance: Tolerance) -> [Int] {
  decreases stretches.size - from

  stretch = stretches.get(from) else return []
  stretch_bits(stretch, grid, tolerance) + stretches_bits(stretches, from + 1, grid, tolerance)
}

spec fn stretch_bits(stretch: Stretch, grid: Grid, tolerance: Tolerance) -> [Int] {
  place_bits(stretch.start, grid)
    + code_bits(stretch.runs.size - 1, run_count_order)
    + runs_bits(stretch.runs, 0, tolerance)
}

spec fn place_bits(place: Place, grid: Grid) -> [Int] {
  fixed_bits(place.cell.x, bits_for(grid.width))
    + fixed_bits(place.cell.y, bits_for(grid.height))
    + fixed_bits(place.wall, 2)
}

spec fn runs_bits(runs: [Run], from: Int, tolerance: Tolerance) -> [Int] {
  decreases runs.size - from

  run = runs.get(from) else return []
  run_bits(run, depth_before(runs, from), tolerance) + runs_bits(runs, from + 1, tolerance)
}

spec fn depth_before(runs: [Run], at: Int) -> Int {
  if runs.get(at - 1) is some(run) { run.depth } else { 1 }
}

spec fn run_bits(run: Run, previous_depth: Int, tolerance: Tolerance) -> [Int] {
  skip_bits(run.skip)
    + code_bits(run.length - 1, length_order(tolerance))
    + signed_bits(run.depth - previous_depth, depth_order)
}

spec fn skip_bits(skip: Int) -> [Int] {
  if skip > 0 { fixed_bits(1, 1) + code_bits(skip - 1, skip_order) } else { fixed_bits(0, 1) }
}

spec fn all_patches_bits(patches: [Patch], grid: Grid) -> [Int] {
  code_bits(patches.size, count_order) + patches_bits(patches, 0, grid)
}

spec fn patches_bits(patches: [Patch], from: Int, grid: Grid) -> [Int] {
  decreases patches.size - from

  patch = patches.get(from) else return []
  code_bits(top_of(patches, from) - top_of(patches, from - 1), row_gap_order)
    + patch_bits(patch, grid)
    + patches_bits(patches, from + 1, grid)
}

spec fn top_of(patches: [Patch], at: Int) -> Int {
  if patches.get(at) is some(patch) and patch.bands.first() is some(band) { band.top } else { 0 }
}

spec fn patch_bits(patch: Patch, grid: Grid) -> [Int] {
  fixed_bits(band_before(patch.bands, 0).left, bits_for(grid.width))
    + code_bits(patch.bands.size - 1, count_order)
    + bands_bits(patch.bands, 0)
}

spec fn bands_bits(bands: [Rectangle], from: Int) -> [Int] {
  decreases bands.size - from

  band = bands.get(from) else return []
  band_bits(band, band_before(bands, from)) + bands_bits(bands, from + 1)
}

// Before the first band, there's an empty one at its top left corner.
spec fn band_before(bands: [Rectangle], at: Int) -> Rectangle {
  if bands.get(at - 1) is some(band) { return band }
  first = bands.first() else return Rectangle { left: 0, right: 0, top: 0, bottom: 0 }
  Rectangle { ..first, right: first.left, bottom: first.top }
}

spec fn band_bits(band: Rectangle, previous: Rectangle) -> [Int] {
  signed_bits(band.left - previous.left, band_side_order)
    + signed_bits(band.right - previous.right, band_side_order)
    + code_bits(band.bottom - band.top - 1, band_height_order)
}

pub spec fn all_corrections_bits(corrections: [Correction], header: Header) -> [Int] {
  opaque

  code_bits(corrections.size, count_order) + corrections_bits(corrections, 0, header)
}

spec fn corrections_bits(corrections: [Correction], from: Int, header: Header) -> [Int] {
  decreases corrections.size - from

  correction = corrections.get(from) else return []
  order = home_gap_order(min(corrections.size, 1 << 48), header.grid)
  correction_bits(correction, position_after(corrections, from - 1, header.grid), order, header)
    + corrections_bits(corrections, from + 1, header)
}

spec fn position_after(corrections: [Correction], at: Int, grid: Grid) -> Int {
  if corrections.get(at) is some(correction) { position_of(grid, correction.cell) + 1 } else { 0 }
}

spec fn correction_bits(correction: Correction, next: Int, order: Int, header: Header) -> [Int] {
  code_bits(position_of(header.grid, correction.cell) - next, order)
    + fixed_bits(correction.hour else header.hour_count, bits_for(header.hour_count + 1))
}

pub proof fn leads_from_same_cells(change: Change, a: Bitmap, b: Bitmap, after: Bitmap) {
  require a.has_same_cells(b), change.leads(a, after)

  claim change.leads(b, after)

  prove every start: Place {
    every steps: Int {
      edge.place_after(start, :forward, steps, a) == edge.place_after(start, :forward, steps, b)
    }
  } by {
    edge.walks_are_alike(start, steps, a, b)
  }
}

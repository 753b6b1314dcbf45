// Keeps the exact hour in which each marked home first burned.
//
// Runs and patches paint over homes like any other cell, so that a home doesn't break up a run or
// leave an island. Each home that they reach too early gets a correction instead.

import ./bitmap { Bitmap }
import ./envelope { Header }
import ./grid { Cell }
import ./limits { Growth }

// The hour is none if the home never burned.
pub data Correction { cell: Cell, hour: Int? }

pub spec fn Correction.fits(self, header: Header) -> Bool {
  header.grid.has(@cell) and (if @hour is some(hour) { 0 <= hour < header.hour_count })
}

pub type Homes {
  // The homes that haven't truly burned.
  standing: Bitmap,
  corrections: List<Correction> = [],
}

pub fn Homes.new(take marked: Bitmap) -> Homes { Homes { standing: marked } }

// Records the homes that truly burned in this hour. `unburned` is as of the hour before.
pub fn Homes.burn(edit self, growth: [Growth], hour: Int, unburned: Bitmap) {
  for each in growth {
    lost = @standing.words[each.word] & each.cells
    if lost == 0 { continue }

    @standing.remove_bits(each.word, lost)
    painted_early = lost & ~unburned.words[each.word]
    bitmap.for_each_cell(unburned.first_cell_of(each.word), painted_early, cell => {
      @corrections.push(Correction { cell, hour })
    })
  }
}

// Returns all the corrections, row by row. `unburned` is as of the last hour.
pub fn Homes.finish(take self, unburned: Bitmap) -> List<Correction> {
  for spared in @standing.beyond(unburned) {
    bitmap.for_each_cell(unburned.first_cell_of(spared.word), spared.cells, cell => {
      @corrections.push(Correction { cell, hour: none })
    })
  }

  @corrections.sort_by_int(correction => unburned.grid.index_of(correction.cell))
  @corrections
}

// Assigns each unpainted cell of the true fire's rim to a place on the decoded edge, whose disc
// then has to reach it. Discs that reach the rim cover nearly all that's behind it too.
//
// A cell goes to the place whose deepest disc has it with the most to spare, which leaves the
// widest leeways and so the longest runs.

import ./bitmap { Bitmap }
import ./disc { Depth }
import ./edge { Place }
import ./grid { Cell, Rectangle }
import ./piece { bit_of, columns, for_each_cell }
import ./true_fire { Growth }
import ./tiles { Tiles, address_of, corner_of, part_in_tile, row_of, tile_of, tile_side }

// This many places are compared at once, one in each lane of a vector.
const lanes = 16

// It has no cells between hours.
pub type Rim { tiles: Tiles<RimTile> }

// The cells are numbered word by word. This has each word, and the number of its first cell.
data RimTile {
  words: [u64; tile_side] = [0; tile_side],
  first_numbers: [u32; tile_side] = [0; tile_side],
}

// The best place so far for one cell. `spare` is a difference of squared distances.
data Offer { spare: i32 = -1, front: u32 = 0, at: Size = 0 }

pub fn Rim.new() -> Rim { Rim { tiles: Tiles.new() } }

// Returns the depth that each place of each front needs, which is no more than it may have.
pub fn Rim.depths_needed(
  edit self,
  growth: [Growth],
  unburned: Bitmap,
  fronts: [List<Place>],
  most_depths: [List<Depth>],
) -> List<List<Depth>> {
  var count = 0
  for each in growth {
    rim_bits = each.rim & unburned.bits_of(each.word)
    if rim_bits == 0 { continue }
    edit tile = @tiles.get_or_put(tile_of(each.word), () => RimTile {})
    tile.words[row_of(each.word)] = rim_bits
    tile.first_numbers[row_of(each.word)] = u32(count)
    count += rim_bits.count_ones()
  }

  var offers = List.filled(count, Offer {})
  for front, places in fronts {
    @gather_offers(u32(front), places, most_depths[front], edit offers)
  }

  for each in growth {
    if edit @tiles.get(tile_of(each.word)) is some(tile) { tile.words[row_of(each.word)] = 0 }
  }

  var needs = fronts.map(places => List.filled(places.size, Depth(0)))
  for Offer { spare, front, at } in offers {
    if spare < 0 { continue }
    edit need = needs[front][at]
    need = max(need, disc.depth_to_reach(disc.squared_reach(most_depths[front][at]) - spare))
  }

  needs
}

simd fn Rim.gather_offers(
  self,
  front: u32,
  places: [Place],
  most_depths: [Depth],
  edit offers: [Offer],
) {
  for first in 0..places.size by lanes {
    // Positions are relative to the first place's, so that their squares fit in 16 bits.
    origin = places[first].cell
    var xs = [i16(0); lanes], ys = [i16(0); lanes], reaches = [i16(-1); lanes]
    var box = Rectangle { left: origin.x, right: origin.x, top: origin.y, bottom: origin.y }
    for lane in 0..min(lanes, places.size - first) {
      (cell, depth) = (places[first + lane].cell, most_depths[first + lane])
      xs[lane] = i16(cell.x - origin.x)
      ys[lane] = i16(cell.y - origin.y)
      reaches[lane] = i16(disc.squared_reach(depth))
      box.left = min(box.left, cell.x - depth + 1)
      box.right = max(box.right, cell.x + depth)
      box.top = min(box.top, cell.y - depth + 1)
      box.bottom = max(box.bottom, cell.y + depth)
    }

    @for_each_cell_in(box, (cell, number) => {
      (x, y) = (i16(cell.x - origin.x), i16(cell.y - origin.y))

      // Each score has its lane in its low bits, so the greatest says which place won.
      var best = i16(-1)
      for lane in 0..lanes {
        (dx, dy) = (x -% xs[lane], y -% ys[lane])
        spare = max(reaches[lane] -% dx *% dx -% dy *% dy, -1)
        best = max(best, spare *% lanes +% i16(lane))
      }

      spare = i32(best >> 4)

      // A branch here would often be mispredicted.
      edit offer = offers[number]
      is_better = spare > offer.spare
      offer.front = if is_better { front } else { offer.front }
      offer.at = if is_better { first + Int(best & 15) } else { offer.at }
      offer.spare = max(spare, offer.spare)
    })
  }
}

inline fn Rim.for_each_cell_in(self, box: Rectangle, visit: fn(Cell, Int)) {
  first = corner_of(Cell { x: box.left, y: box.top })
  for x in first.x..box.right by tile_side {
    mask = columns(box.left - x, box.right - x)
    for y in first.y..box.bottom by tile_side {
      tile = @tiles.get(address_of(Cell { x, y }).tile) else continue
      part = part_in_tile(box, Cell { x, y })
      for row in part.top..part.bottom {
        word = tile.words[row]
        for_each_cell(Cell { x, y: y + row }, word & mask, cell => {
          earlier = word & (bit_of(cell) - 1)
          visit(cell, Int(tile.first_numbers[row]) + earlier.count_ones())
        })
      }
    }
  }
}

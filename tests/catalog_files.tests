// Catalogs that are written by hand from FORMAT.md, both sound ones and forged ones.

import crc
import perimeter { Catalog, Cell, Grid, Tolerance }
import ./plain { with_checksum }
import ./strip { at, east, fire_for, saved_alone, strip }

// The defaults are sound.
data Fields {
  settings: List<Int> = [10, 1, 2],
  home_count: u64 = 2,
  homes: List<Int> = [3, 0, 9, 0],
  fire_count: u64 = 1,
  fires: List<FireFields>,
  extra: List<u8> = [],
}

data FireFields {
  name: List<u8> = ['e', 'a', 's', 't'],
  weight: u32 = 70_000,
  box: List<Int> = [3, 9, 0, 1],
  zones: u64 = 0b0111_0111,
  file: List<u8>,
}

fn written(fields: Fields) -> List<u8> {
  var out: List<u8> = ['F', 'C', 'T', 1]
  for number in fields.settings { out.put_le16(u16(number)) }
  out.put_le64(fields.home_count)
  for number in fields.homes { out.put_le16(u16(number)) }
  out.put_le64(fields.fire_count)
  for fire in fields.fires {
    out.push(u8(fire.name.size))
    out.extend(fire.name)
    out.put_le32(fire.weight)
    for number in fire.box { out.put_le16(u16(number)) }
    out.put_le64(fire.zones)
    out.put_le64(u64(fire.file.size))
    out.extend(fire.file)
  }

  out.extend(fields.extra)
  out.put_le32(crc.crc32c(0, out))
  out
}

fn east_fields() -> FireFields { FireFields { file: saved_alone(east, 0) } }

// Catalogs are kept for years, so don't change this to suit a change in the format. Give that a new
// version number.
test "a catalog is written and read as the format says" {
  dud = FireFields { name: ['d'], weight: 1, box: [0, 0, 0, 0], zones: 0, file: saved_alone([], 0) }
  bytes = written(Fields { fire_count: 2, fires: [east_fields(), dud] })

  var catalog = Catalog.new(strip, 2, [at(9), at(3)])
  catalog.add_saved("east", 70_000, saved_alone(east, 0))
  catalog.add_saved("d", 1, saved_alone([], 0))
  expect catalog.save() == bytes
  expect Catalog.open(bytes).save() == bytes
}

test "a catalog that breaks its own rules is refused, even with a good checksum" {
  fire = east_fields()
  sound = Fields { fires: [fire] }
  expect Catalog.open(written(sound)) succeeds

  for forged in [
    Fields { settings: [0, 1, 2], home_count: 0, homes: [], fire_count: 0, fires: [] },
    Fields { settings: [1, 0, 2], home_count: 0, homes: [], fire_count: 0, fires: [] },
    Fields { ..sound, homes: [9, 0, 3, 0] },
    Fields { ..sound, homes: [3, 0, 3, 0] },
    Fields { ..sound, homes: [3, 0, 10, 0] },
    Fields { ..sound, homes: [3, 0, 3, 1] },
    Fields { ..sound, home_count: 1 << 40 },
    Fields { ..sound, fire_count: 0 },
    Fields { ..sound, fire_count: 2 },
    Fields { ..sound, fire_count: u64.max_value() },
    Fields { ..sound, fire_count: 2, fires: [fire, fire] },
    Fields { ..sound, extra: [0] },
  ] {
    expect Catalog.open(written(forged)) fails :damaged
  }

  for forged in [
    FireFields { ..fire, name: [] },
    FireFields { ..fire, name: [0xff] },
    FireFields { ..fire, weight: 0 },
    FireFields { ..fire, weight: 1_000_001 },
    FireFields { ..fire, box: [3, 11, 0, 1] },
    FireFields { ..fire, box: [3, 9, 0, 2] },
    FireFields { ..fire, box: [9, 3, 0, 1] },
    FireFields { ..fire, box: [0, 0, 0, 0] },
    FireFields { ..fire, file: [] },
    FireFields { ..fire, file: fire.file[..fire.file.size - 1] },
    FireFields { ..fire, file: saved_alone(east, 3) },
    FireFields { ..fire, file: saved_alone(east, 0, grid: Grid { width: 11, height: 1 }) },
  ] {
    expect Catalog.open(written(Fields { fires: [forged] })) fails :damaged
  }
}

test "a map counts only the cells in a fire's box, even if that's forged" {
  map = Catalog.open(written(Fields { fires: [FireFields { ..east_fields(), box: [5, 8, 0, 1] }] }))
    .risk_map()
  expect List.filled_by(10, x => x).filter(x => map.at(at(x)).weight > 0) == [5, 6, 7]
}

// This fire has a good checksum and doesn't decode, so a question that decodes it is refused. Its
// footprint is that of a fire in the cells 3 and 8.
fn catalog_with_trap(tolerance: Tolerance = 0) -> Catalog {
  file = saved_alone(east, tolerance)
  trap = FireFields { zones: 0b0100_0001, file: with_checksum(file[..file.size - 5]) }
  Catalog.open(written(Fields { fires: [trap] }))
}

test "a question about one location doesn't decode a fire that never came near it" {
  var catalog = catalog_with_trap()
  catalog.add("all", 1, fire_for(catalog, [(0, 9)]))
  for x in [0, 1, 2, 4, 5, 6, 7, 9] { expect catalog.risk_at(at(x)).weight == 1 }
}

test "a question that needs a fire that doesn't decode is refused, until that's removed" {
  var catalog = catalog_with_trap()
  expect catalog.risk_at(at(each(3, 8))) fails :damaged_fire("east")
  expect catalog.risk_map() fails :damaged_fire("east")
  expect catalog.home_risks() fails :damaged_fire("east")
  expect catalog.worst_fires() fails :damaged_fire("east")

  catalog.remove("east")
  expect catalog.risk_map() succeeds
}

test "a merge decodes a fire only if it came near a home that its catalog lacks" {
  // The trap's catalog has the homes 3 and 9.
  var catalog = Catalog.new(strip, 2, [at(3), at(5)])
  catalog.merge(catalog_with_trap(2))
  expect catalog.risk_at(at(3)) fails :damaged_fire("east")

  var near = Catalog.new(strip, 2, [at(8)])
  expect near.merge(catalog_with_trap(2)) fails :damaged_fire("east")
  expect near.fires().is_empty()
}

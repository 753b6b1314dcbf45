const sample = Header { grid: Grid { width: 100, height: 50 }, tolerance: 2, hour_count: 1 }

fn bytes_of(change: Change) -> List<u8> {
  var writer = Writer.new()
  put_change(edit writer, change, sample)
  writer.finish()
}

fn read_back(bytes: [u8]) -> Change {
  var reader = Reader.new(bytes)
  get_change(edit reader, sample)
}

fn with_patches(patches: [List<Rectangle>]) -> Change {
  Change { stretches: [], patches: patches.map(bands => Patch { bands }) }
}

test "patches read back as they were written" {
  change = with_patches([
    [
      Rectangle { left: 99, right: 100, top: 3, bottom: 4 },
      Rectangle { left: 0, right: 99, top: 4, bottom: 50 },
    ],
    [Rectangle { left: 0, right: 1, top: 49, bottom: 50 }],
  ])

  expect read_back(bytes_of(change)) == change
}

test "a patch that's empty or leaves the grid is refused" {
  band = each(
    Rectangle { left: 99, right: 101, top: 0, bottom: 1 },
    Rectangle { left: 0, right: 1, top: 49, bottom: 51 },
    Rectangle { left: 0, right: 1, top: 50, bottom: 51 },
    Rectangle { left: 5, right: 5, top: 0, bottom: 1 },
  )

  expect read_back(bytes_of(with_patches([[band]]))) fails Malformed {}
}

fn with_stretch(x: Int, y: Int, runs: [Run]) -> Change {
  Change {
    stretches: [Stretch { start: Place { cell: Cell { x, y }, wall: 3 }, runs }],
    patches: [],
  }
}

test "a stretch reads back as it was written" {
  runs = [Run { skip: 0, length: 1, depth: 32 }, Run { skip: 900, length: 5000, depth: 1 }]
  expect read_back(bytes_of(with_stretch(99, 49, runs))) == with_stretch(99, 49, runs)
}

test "a stretch that's off the grid, too long or has no depth is refused" {
  change = each(
    with_stretch(100, 0, [Run { skip: 0, length: 1, depth: 1 }]),
    with_stretch(0, 50, [Run { skip: 0, length: 1, depth: 1 }]),
    with_stretch(0, 0, [Run { skip: 1, length: 20_000, depth: 1 }]),
    with_stretch(0, 0, [Run { skip: 0, length: 1, depth: 0 }]),
  )

  expect read_back(bytes_of(change)) fails Malformed {}
}

fn corrections_read_back(corrections: [Correction], header: Header) -> List<Correction> {
  var writer = Writer.new()
  put_corrections(edit writer, corrections, header)
  bytes = writer.finish()
  var reader = Reader.new(bytes)
  get_corrections(edit reader, Header { ..sample, hour_count: 5 })
}

test "corrections read back as they were written" {
  corrections = [
    Correction { cell: Cell { x: 0, y: 0 }, hour: 4 },
    Correction { cell: Cell { x: 1, y: 0 }, hour: none },
    Correction { cell: Cell { x: 99, y: 49 }, hour: 0 },
  ]

  expect corrections_read_back(corrections, Header { ..sample, hour_count: 5 }) == corrections
}

test "a correction for a cell or an hour that the fire doesn't have is refused" {
  larger = Header { ..sample, grid: Grid { width: 100, height: 51 }, hour_count: 7 }
  correction = each(
    Correction { cell: Cell { x: 0, y: 50 }, hour: 1 },
    Correction { cell: Cell { x: 0, y: 0 }, hour: 6 },
  )

  expect corrections_read_back([correction], larger) fails Malformed {}
}

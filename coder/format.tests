import cursor/low_bits

const field = Grid { width: 100, height: 50 }

fn written(change: Change) -> List<u8> {
  var writer = Writer.new()
  put_change(edit writer, change, field)
  writer.finish()
}

fn read_back(bytes: [u8]) -> Change {
  var reader = low_bits.reader(bytes)
  get_change(edit reader, field)
}

fn with_patches(patches: [List<Rectangle>]) -> Change {
  Change { patches: patches.map(bands => Patch { bands }) }
}

test "patches read back as they were written" {
  change = with_patches([
    [
      Rectangle { left: 99, right: 100, top: 3, bottom: 4 },
      Rectangle { left: 0, right: 99, top: 4, bottom: 50 },
    ],
    [Rectangle { left: 0, right: 1, top: 49, bottom: 50 }],
  ])

  expect read_back(written(change)) == change
}

test "a patch that's empty or leaves the grid is refused" {
  band = each(
    Rectangle { left: 99, right: 101, top: 0, bottom: 1 },
    Rectangle { left: 0, right: 1, top: 49, bottom: 51 },
    Rectangle { left: 0, right: 1, top: 50, bottom: 51 },
    Rectangle { left: 5, right: 5, top: 0, bottom: 1 },
  )

  expect read_back(written(with_patches([[band]]))) fails Malformed {}
}

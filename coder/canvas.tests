import ./edge { Place }
import ./grid { Rectangle }
import ./runs { Run }

// The edge around this fire has ten places.
fn small_fire() -> Canvas {
  var canvas = Canvas.new(Grid { width: 8, height: 6 })
  canvas.paint_patches([Patch { bands: [Rectangle { left: 2, right: 6, top: 2, bottom: 3 }] }])
  _ = canvas.end_hour()
  canvas
}

fn picture(canvas: Canvas) -> List<Text> {
  List.filled_by(6, y => {
    var row = ""
    for x in 0..8 {
      row.add(if canvas.unburned.has(Cell { x, y }) { "." } else { "#" })
    }

    row
  })
}

fn from_west(runs: [Run]) -> Stretch {
  Stretch { start: Place { cell: Cell { x: 1, y: 2 }, wall: 0 }, runs }
}

test "runs move the previous hour's edge, whatever has been painted since" {
  var canvas = small_fire()
  canvas.paint_stretch(from_west([Run { skip: 0, length: 2, depth: 2 }]))
  canvas.paint_stretch(from_west([Run { skip: 6, length: 2, depth: 1 }]))
  expect picture(canvas) == [
    "........",
    "###.##..",
    "######..",
    "####....",
    ".###....",
    "........",
  ]
}

test "a stretch may go once around, but no farther" {
  var canvas = small_fire()
  expect canvas.paint_stretch(from_west([Run { skip: 0, length: 10, depth: 1 }])) succeeds
  expect canvas.paint_stretch(from_west([Run { skip: 1, length: 10, depth: 1 }])) fails Malformed {}
}

test "a stretch that doesn't start on the edge is refused" {
  var canvas = small_fire()
  start = Place { cell: Cell { x: each(0, 2), y: 2 }, wall: 0 }
  stretch = Stretch { start, runs: [Run { skip: 0, length: 1, depth: 1 }] }
  expect canvas.paint_stretch(stretch) fails Malformed {}
}

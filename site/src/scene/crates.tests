import shading { vec2 }

// Each box is drawn as a frame and a face.
fn box_count(sketch: Sketch) -> Int { sketch.shapes.size / 2 }

test "a heap has a box for every ten crates in stock or owed, up to 640" {
  (net_stock, boxes) = each((0, 0), (10, 1), (11, 2), (-163, 17), (6_390, 639), (100_000, 640))
  var sketch = Sketch {}
  add_heap(edit sketch, Atlas {}, :north_factory, F32(net_stock))
  expect box_count(sketch) == boxes
}

test "a load has a box for every ten crates, up to 60" {
  (load, boxes) = each((1, 1), (20, 2), (21, 3), (590, 59), (100_000, 60))
  var sketch = Sketch {}
  add_stack(edit sketch, Stand { foot: vec2(0, 0) }, load)
  expect box_count(sketch) == boxes
}

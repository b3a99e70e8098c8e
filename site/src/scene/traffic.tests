import ../map/atlas { Atlas }
import ../playback { Traveler }

test "a slip is drawn unless it's for an order of none" {
  crates = Size(each(0, 1))
  var sketch = Sketch {}
  traffic = Traffic { slips: [Traveler { crates, ahead: 0.5 }], trucks: [] }
  add_traffic(edit sketch, Atlas {}.course(:corner_shop, 0), :highway, traffic, 20)
  expect sketch.shapes.is_empty() == (crates == 0)
}

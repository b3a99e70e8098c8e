// The charts along the bottom, their captions and their switch.
import shading { vec2 }
import test_tabs { BrowserTab, css }
import ./helpers/driving { click_on, open_undrawn, open_world, skip, wire }
import ./helpers/looking { color_at_pixel, looks_like, paper, pink }
import ./rules/economy { Economy }
import ./rules/history { Stage, swing }
import ./rules/network { Scope }

with test_tabs

// How many of a dozen pixels are pink, across the days on which a chart's rush peaked.
fn pink_in_chart(tab: BrowserTab, column: Int, height: F32) -> Int {
  pixels = List.filled_by(12, k => vec2(F32(column * 240 + 120 + k * 6), 729 - height))
  pixels.count(pixel => looks_like(color_at_pixel(tab, pixel), pink))
}

test "the charts show one rush growing from stage to stage, and the whip's tip is down" {
  set_time_limit(8m)
  tab = open_world()
  expect pink_in_chart(tab, 0, 2) > 0 and pink_in_chart(tab, 0, 9) == 0
  expect pink_in_chart(tab, 2, 9) > 0 and pink_in_chart(tab, 2, 30) == 0
  expect pink_in_chart(tab, 4, 30) > 0
  expect List
    .filled_by(14, k => 752 + k)
    .any(y => looks_like(color_at_pixel(tab, vec2(1425, F32(y))), paper))

  days = Economy.opening().history.days[110..]
  swings = List.filled_by(5, stage => {
    surges = days.map(day => day.surge.at(Stage.all[stage], :both)).sorted()
    "Swing {surges[59] - surges[0]}"
  })

  expect tab.texts(css(".captions p"))[..5] == swings
}

test "the switch chooses whose charts, whip and peaks are shown, and changes nothing else" {
  set_time_limit(8m)
  tab = open_undrawn()
  tab.click("Pause")
  (history, world) = (Economy.opening().history, tab.texts(css(".labels, .ledger, .bills")))
  expect tab.texts(css(".scope [aria-pressed=true]")) == ["Both"]
  for (scope, shop) in [
    (Scope.south, "Mill Pantry"),
    (:both, "Mill Pantry"),
    (:north, "Elm Grocer"),
  ] {
    tab.click(scope.title)
    expect tab.has_text(css(".peaks"), "the rush at {shop}:")
    expect tab.texts(css(".captions p"))[..5]
      == Stage.all.map(stage => "Swing {swing(history.surges(stage, scope))}")
    expect tab.texts(css(".labels, .ledger, .bills")) == world
  }

  // The south's rush has gone from the charts, and the whip's tip is level with its handle.
  skip(tab, 1s)
  expect pink_in_chart(tab, 2, 9) == 0 and pink_in_chart(tab, 4, 30) == 0
  expect List
    .filled_by(8, k => 725 + k)
    .any(y => looks_like(color_at_pixel(tab, vec2(1425, F32(y))), paper))
  tab.set_gpu_drawing(false)
  tab.click("South")
  skip(tab, 1s)
  expect pink_in_chart(tab, 2, 9) > 0 and pink_in_chart(tab, 4, 30) > 0
}

test "after a wired rush, the chart shows the whip that there would have been" {
  set_time_limit(8m)
  tab = open_undrawn()
  wire(tab, :corner_shop, :north_factory)
  click_on(tab, :corner_shop)
  tab.click("4×")
  skip(tab, 10100ms)

  var expected = Economy.opening()
  expect expected.string_wire(:corner_shop, :north_factory) and expected.start_rush(:corner_shop)
  for _ in 0..50 { expected.pass_day() }
  real = swing(expected.history.surges(:factories, :both))
  untouched = swing(expected.history.untouched_surges(:factories, :both))
  expect real < untouched
  expect tab.texts(css(".captions p"))[4] == "Swing {real}, or {untouched} if left alone"

  // High in the factories' chart there's only the pale line.
  high = List.filled_by(60, k => color_at_pixel(tab, vec2(F32(1038 + k), 696)))
  expect high.any(color => color.g > 100) and not high.any(color => looks_like(color, pink))
}

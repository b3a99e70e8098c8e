// The page with a GPU that's lost or missing. Other page tests are named for what they're about.
import shading { vec2 }
import test_tabs { open_tab, wait }
import ./helpers/driving { open_world }
import ./helpers/looking { brick, shows_near }

with test_tabs

test "the picture comes back after the GPU is lost" {
  set_time_limit(8m)
  tab = open_world()
  tab.lose_gpu(missing_for: 1s)
  wait(2400ms)
  expect shows_near(tab, vec2(1466, 212), brick)
}

test "a browser with no GPU is told so" {
  expect open_tab("/").is_visible("This page needs a browser with WebGPU.")
}

// A browser that loses its GPU, or has none.
import shading { vec2 }
import test_tabs { open_tab, wait }
import ./helpers/colors { shows_caterpillar }
import ./helpers/visit { open_garden }

with test_tabs

test "the world is still there after the browser takes its GPU away" {
  set_time_limit(40m)
  visit = open_garden()
  visit.tap(vec2(86, 20))
  visit.tab.lose_gpu()
  wait(10s)
  visit.look()
  expect shows_caterpillar(visit, vec2(86, 20))
}

test "a browser with no GPU is told so" {
  tab = open_tab("/")
  expect tab.is_visible("This page needs WebGPU.")
}

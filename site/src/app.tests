import test_tabs { BrowserTab, TestColor, css, open_blank_tab, open_tab, wait }

with test_tabs

// At this size, one of the garden's units covers four pixels.
fn open_garden() -> BrowserTab {
  tab = open_blank_tab()
  tab.add_gpu()
  tab.resize(640, 400)
  tab.visit("/")
  wait(50ms)
  tab
}

fn color_at(tab: BrowserTab, x: F64, y: F64) -> TestColor {
  tab.color_at(css("canvas"), x * 4.0, y * 4.0)
}

test "a warm wall with stone ledges stands between the sky and the soil" {
  tab = open_garden()
  (sky, wall) = (color_at(tab, 80.0, 2.0), color_at(tab, 84.0, 40.0))
  (ledge, soil) = (color_at(tab, 102.0, 51.0), color_at(tab, 70.0, 87.0))
  expect sky.b > sky.r
  expect wall.r > 220 and wall.r > wall.b + 50
  expect ledge.r < 200 and ledge.r < ledge.b + 50
  expect soil.r < 170 and soil.b < 100
}

test "a browser with no GPU is told so" {
  tab = open_tab("/")
  expect tab.is_visible("This page needs WebGPU.")
}

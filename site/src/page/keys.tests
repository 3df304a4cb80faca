import test_tabs { css }
import ../viewing { open_garden }

with test_tabs

test "keys work the toolbar, and the field guide lists them" {
  set_time_limit(10m)
  tab = open_garden().tab
  for (key, label) in [
    ("4", "Slate mud"),
    ("s", "Sweep away"),
    ("p", "Play"),
    ("h", "Hurry"),
    ("i", "Peek inside the pots"),
  ] {
    expect tab.attribute(label, "aria-pressed") == "false"
    tab.press(key)
    expect tab.attribute(label, "aria-pressed") == "true"
  }

  tab.click("Field guide")
  expect tab.count(css(".guide li")) == 3
  tab.click(css("summary"))
  expect tab.has_text(css(".shortcuts"), "Sweep away")
}

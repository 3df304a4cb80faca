import test_tabs { css }
import ../viewing { open_garden }

with test_tabs

test "the results can be read once the pots have hatched, and into the next summer" {
  set_time_limit(10m)
  var visit = open_garden()
  expect visit.tab.is_disabled("Last hatching")
  visit.play_until(colony => colony.last_report is not none)
  expect visit.tab.texts(css(".doing")) == [
    "1 daughter, 3 cuckoos",
    "1 daughter, 3 cuckoos",
    "2 daughters, 2 cuckoos, 1 lost",
    "4 daughters",
    "3 daughters, 1 cuckoo, 2 lost",
    "4 daughters, 1 cuckoo",
  ]

  visit.tab.click("See who judged well")
  expect visit.tab.texts(css(".verdict")) == ["Dot judged best, with 4 daughters."]
  expect visit.tab.texts(css("tbody td"))[..18].chunks(6).map(row => row.join(" "))
    == ["Watchful Dot 4 2 4 0 0", "Bold Fern 5 0 4 1 0", "Wary Edie 6 5 3 1 2"]
  expect not visit.tab.overflows_horizontally(css(".results"))
  visit.tab.click("Back to the wall")

  visit.tab.click("About Ada")
  visit.play_until(colony => colony.date.summer == 2)
  expect visit.tab.texts(css(".date")) == ["Summer 2, day 1 of 5"]
    and visit.tab.count(css("aside")) == 0
  visit.tab.click("Last hatching")
  expect visit.tab.texts(css("dialog h2")) == ["Hatching day, summer 1"]
  expect visit.tab.has_text(css(".outlook"), "have {visit.twin.cuckoos.size} cuckoos")
}

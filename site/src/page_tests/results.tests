// The results of hatching day.
import shading { vec2 }
import test_tabs { BrowserTab, css }
import ../rules/layout
import ./helpers/framing { framing_of }
import ./helpers/screens { phones, resize }
import ./helpers/visit { open_garden }

with test_tabs

test "the results can be read once the pots have hatched, and into the next summer" {
  set_time_limit(40m)
  var visit = open_garden()
  expect visit.tab.is_disabled("Last hatching")
  visit.play_until(colony => colony.last_report is not none)
  expect visit.tab.texts(css(".doing")) == [
    "1 daughter, 3 cuckoos",
    "1 daughter, 3 cuckoos",
    "2 daughters, 2 cuckoos, 1 lost",
    "4 daughters",
    "3 daughters, 1 cuckoo, 2 lost",
    "4 daughters, 1 cuckoo",
  ]

  visit.tab.click("See who judged well")
  expect visit.tab.texts(css(".verdict")) == ["Dot judged best, with 4 daughters."]
  expect visit.tab.count(css(".backing, .star")) == 0
  expect visit.tab.texts(css(".rosettes")) == ["Rosettes: 0 of 6"]
  expect visit.tab.texts(css("tbody td"))[..18].chunks(6).map(row => row.join(" "))
    == ["Watchful Dot 4 2 4 0 0", "Bold Fern 5 0 4 1 0", "Wary Edie 6 5 3 1 2"]
  expect not visit.tab.overflows_horizontally(css(".results"))
  visit.tab.click("Back to the wall")

  visit.tab.click("About Ada")
  visit.play_until(colony => colony.date.summer == 2)
  expect visit.tab.texts(css(".date")) == ["Summer 2, day 1 of 5"]
    and visit.tab.count(css("aside")) == 0
  visit.tab.click("Last hatching")
  expect visit.tab.texts(css("dialog h2")) == ["Hatching day, summer 1"]
  expect visit.tab.has_text(css(".outlook"), "have {visit.twin.cuckoos.size} cuckoos")
}

test "the results say where the backed mother came, and star her row" {
  set_time_limit(10m)
  (name, line, row) = each(
    ("Fern", "You backed Fern, who came 2nd.", "Bold Fern 5 0 4 1 0"),
    ("Bea", "You backed Bea, who came 5th.", "Watchful Bea 4 1 1 3 0"),
  )
  var visit = open_garden()
  tab = visit.tab
  visit.back(name)
  visit.play_until(colony => colony.last_report is not none)
  tab.click("See who judged well")
  expect tab.texts(css(".verdict, .backing, .rosettes"))
    == ["Dot judged best, with 4 daughters.", line, "Rosettes: 0 of 6"]
  expect tab.texts(css("tr:has(.star) td")).join(" ") == row
}

test "a pot that's finished too late has only its mud, and isn't a jar in the results" {
  set_time_limit(20m)
  var visit = open_garden()
  visit.play_until(colony => colony.date.summer == 2 and colony.wall.pots[4].coils.size == 5)
  visit.tap(layout.place_of(4) + vec2(0, 2))
  expect visit.tab.texts(css("aside p"))[0] == "Not finished."

  visit.play_until(colony => colony.last_report?.summer == 2)
  expect visit.tab.texts(css("aside p")) == [
    "Finished too late for an egg.",
    "6 pellets of mud",
    "0 of 6 caterpillars",
    "No cuckoo has seen it left open.",
  ]
  expect not visit.twin.wall.pots[4].has_egg and visit.twin.brood.of_pot(4) is none

  visit.tab.click("Last hatching")
  rows = visit.tab.texts(css("tbody td")).chunks(6).map(row => row[..3].join(" "))
  expect rows.filter(row => row.contains("Gwen")) == ["Wary Gwen 4 4"]
}

test "left alone for a second summer, Kit judges best, and the results have every count" {
  set_time_limit(20m)
  var visit = open_garden()
  tab = visit.tab
  visit.play_until(colony => colony.last_report?.summer == 2)
  tab.click("See who judged well")
  expect tab.texts(css(".verdict")) == ["Kit judged best, with 4 daughters."]
  expect tab.has_text(css(".outlook"), "They'll have 3 cuckoos to deal with.")
  expect tab.texts(css("thead th"))
    == ["Mother", "Jars", "Sealed early", "Daughters", "Cuckoos", "Lost"]
  expect tab.texts(css("tbody td")).chunks(6).map(row => row.join(" ")) == [
    "Wary Kit 6 6 4 1 1",
    "Watchful Lola 3 0 3 0 0",
    "Wary Ivy 5 5 3 0 2",
    "Watchful June 3 0 2 1 0",
    "Wary Gwen 4 4 2 0 2",
    "Bold Hazel 4 1 1 3 0",
  ]
}

// ## On a phone

// Nothing has been scrolled, and so all of this is in the dialog at once.
fn expect_results_show(tab: BrowserTab, width: Int, height: Int) {
  resize(tab, width, height)
  dialog = tab.bounding_box(css(".results"))
  expect framing_of(tab).shows(dialog) and not tab.overflows_horizontally(css(".results, th, td"))
  parts = tab.bounding_boxes(css(".verdict, .backing, .results th, .results td"))
  expect parts.size == 2 + 7 * 6
  for part in parts {
    expect dialog.x <= part.x and part.x + part.width <= dialog.x + dialog.width
    expect dialog.y <= part.y and part.y + part.height <= dialog.y + dialog.height
  }
}

test "on any phone, the verdict, the line on backing and all six mothers' counts show at once" {
  set_time_limit(20m)
  var visit = open_garden(has_touch: true)
  visit.back("Fern")
  visit.play_until(colony => colony.last_report is not none)
  visit.tab.click("See who judged well")
  for (short, long) in phones {
    expect_results_show(visit.tab, short, long)
    expect_results_show(visit.tab, long, short)
  }

  // At these sizes there's room for the rest of the dialog too.
  for (width, height) in [(320, 640), (844, 390)] {
    expect_results_show(visit.tab, width, height)
    (dialog, button) =
      (visit.tab.bounding_box(css(".results")), visit.tab.bounding_box("Back to the wall"))
    expect button.y + button.height <= dialog.y + dialog.height
  }
}

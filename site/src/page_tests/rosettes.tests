// Winning rosettes, keeping them and taking them down.
import shading { vec2 }
import test_tabs { css }
import ../rules/layout
import ./helpers/colors { looks_like }
import ./helpers/visit { Visit, open_garden }

with test_tabs

// The ledges that have a blue ribbon with a gold button on their left end.
fn drawn(visit: Visit) -> List<Int> {
  visit.look()
  List.filled_by(layout.mother_count, id => id).filter(id => {
    at = layout.ledge_of(id) + vec2(-23, 0.6)
    ribbon = visit.color_at(at - vec2(1.6, 0))
    ribbon.b > ribbon.r + 80 and looks_like(visit.color_at(at + vec2(0, 0.5)), 0xffc828)
  })
}

// What a dialog says of backing and of rosettes.
fn lines_in(visit: Visit, dialog: Str) -> List<Text> {
  visit.tab.click(dialog)
  lines = visit.tab.texts(css(".backing, .rosettes"))
  visit.tab.click("Back to the wall")
  lines
}

fn back_to_the_end(edit visit: Visit, name: Str) {
  visit.back(name)
  visit.play_until(colony => colony.last_report?.summer == colony.date.summer)
}

const dot_won = "You backed Dot, and she judged best."

test "Dot and then Kit win rosettes, which outlast a reload, and a ledge has one at most" {
  set_time_limit(60m)
  var visit = open_garden()
  tab = visit.tab
  expect drawn(visit) == []
  back_to_the_end(edit visit, "Dot")
  expect drawn(visit) == [3] and visit.basket() == ["42", "32"]
  expect lines_in(visit, "Last hatching") == [dot_won, "Rosettes: 1 of 6"]

  visit.play_until(colony => colony.date.summer == 2)
  visit.back("Kit")
  visit.play_until(colony => colony.brood.hatched.size == 12)
  expect lines_in(visit, "Last hatching") == [dot_won, "Rosettes: 1 of 6"]

  visit.play_until(colony => colony.last_report?.summer == 2)
  expect tab.texts(css(".headline")) == ["Kit judged best, with 4 daughters."]
  expect lines_in(visit, "Last hatching")
    == ["You backed Kit, and she judged best.", "Rosettes: 2 of 6"]

  visit.reload()
  expect tab.texts(css(".date")) == ["Summer 1, day 3 of 5"] and tab.is_disabled("Last hatching")
  expect visit.basket() == [] and tab.count(css(".star")) == 0 and drawn(visit) == [3, 4]
  back_to_the_end(edit visit, "Dot")
  expect lines_in(visit, "Field guide") == ["Rosettes: 2 of 6"]
  expect tab.stored_keys(:local) == ["rosettes"]
}

test "the field guide tells of all six rosettes, and only takes them down after a yes" {
  set_time_limit(40m)
  var visit = open_garden()
  tab = visit.tab
  tab.store(:local, "rosettes", `{"ledges":[0,1,2,3,4,5]}`)
  expect drawn(visit) == [0, 1, 2, 3, 4, 5]

  tab.click("Field guide")
  for (answer, line) in [
    ("Keep them", "You've won from every ledge!"),
    ("Take them down", "Rosettes: 0 of 6"),
  ] {
    tab.click("Take down the rosettes")
    tab.click(answer)
    expect tab.texts(css(".rosettes")) == [line]
  }

  tab.click("Back to the wall")
  expect drawn(visit) == []
  visit.reload()
  expect lines_in(visit, "Field guide") == ["Rosettes: 0 of 6"]
}

test "a rosette lasts for the visit, if what's saved is damaged and no more can be" {
  set_time_limit(20m)
  var visit = open_garden()
  visit.tab.store(:local, "rosettes", `{"ledges":[9]}`)
  visit.tab.set_storage_full(true)
  back_to_the_end(edit visit, "Dot")
  expect lines_in(visit, "Last hatching") == [dot_won, "Rosettes: 1 of 6"]
  visit.play_until(colony => colony.date.summer == 2)
  expect lines_in(visit, "Field guide") == ["Rosettes: 1 of 6"]
}

import ../life/report { score }

test "a cuckoo's lesson says whether an absence is long enough for a raid" {
  expect lesson("Ada", Routine {}) is none
  expect lesson("Ada", Routine { timed: 1, usual: 5 }) == "She has timed Ada only once."
  expect lesson("Ada", Routine { timed: 2, usual: 1.5 })
    == "Ada is away for about 1.5 s, which is too short."
  expect lesson("Ada", Routine { timed: 2, usual: 4 })
    == "Ada is away for about 4.0 s, which is long enough."
}

test "the verdict names everyone who tied, or nobody" {
  (ada, bea) = (score("Ada", :bold, 1), score("Bea", :wary, 1))
  expect verdict(Report.new(1, [ada])) == "Ada judged best, with 1 daughter."
  expect verdict(Report.new(1, [ada, bea])) == "Ada and Bea judged best, with 1 daughter each."
  expect verdict(Report.new(1, [score("Ada", :bold, 0)])) == "Nobody raised a daughter."
}

test "a backed mother's place is one more than the number who beat her, and a shared win counts" {
  scores = [
    score("Ada", :bold, 0), score("Bea", :bold, 4), score("Cleo", :bold, 4, 1),
    score("Dot", :bold, 4), score("Edie", :bold, 1), score("Fern", :bold, 4, 1),
  ]
  expect scores.map(one => backing(Report.new(1, scores), one)) == [
    "You backed Ada, who raised no daughters.",
    "You backed Bea, and she judged best.",
    "You backed Cleo, who came 3rd.",
    "You backed Dot, and she judged best.",
    "You backed Edie, who came 5th.",
    "You backed Fern, who came 3rd.",
  ]
  expect backing(Report.new(1, scores[..1]), scores[0])
    == "You backed Ada, who raised no daughters."
}

test "a tally leaves out the misfortunes that didn't happen" {
  expect tally(score("Ada", :bold, 0)) == "0 daughters"
  expect tally(Score { ..score("Ada", :bold, 3, 1), lost: 2 }) == "3 daughters, 1 cuckoo, 2 lost"
}

test "a pot's visitors are those who saw it open, and those who got in" {
  var jar = pot.open_pot(3)
  jar.add_witness(1)
  expect visitors(jar) == "1 cuckoo saw it left open, and none got in."
  jar.add_witness(2)
  expect jar.admit(2) and visitors(jar) == "2 cuckoos saw it left open, and 1 got in."
}

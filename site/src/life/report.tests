pub fn score(name: Str, temperament: Temperament, daughters: Int, cuckoos: Int = 0) -> Score {
  Score {
    name,
    temperament,
    jars: daughters + cuckoos,
    sealed_early: 0,
    daughters,
    cuckoos,
    lost: 0,
  }
}

test "the most daughters wins, then the fewest jars wasted, and a tie is shared" {
  scores = [
    score("Ada", :bold, 3, 2), score("Bea", :wary, 3), score("Cleo", :bold, 2),
    score("Dot", :bold, 3),
  ]
  report = Report.new(1, scores)
  expect report.scores.map(entry => entry.name) == ["Bea", "Dot", "Ada", "Cleo"]
  expect report.winners().map(entry => entry.name) == ["Bea", "Dot"]
  expect Report.new(1, [score("Ada", :bold, 0, 4)]).winners().is_empty()
}

test "the only mother with daughters passes on her temperament" {
  var rng = random.new(1)
  heirs = Report.new(1, [score("Ada", :wary, 5), score("Bea", :bold, 0)]).heirs(edit rng)
  expect heirs.count(heir => heir == Heir { temperament: :wary, parent: "Ada" }) == 4
  expect heirs.count(heir => heir.parent is none) == 2
}

type Daughters = Int where 0 <= it <= 6

test "a mother stands best just when the verdict names her" (broods: List<(Daughters, Daughters)>) {
  report =
    Report.new(1, broods.map(((daughters, cuckoos)) => score("Ada", :bold, daughters, cuckoos)))
  expect report.scores.filter(one => report.standing_of(one) == :best) == report.winners()
}

test "every ledge is taken next summer, and no temperament dies out" (
  broods: List<(Temperament, Daughters)>,
  seed: u32,
) {
  var rng = random.new(seed)
  heirs = Report.new(1, broods.map(((temperament, count)) => score("Ada", temperament, count)))
    .heirs(edit rng)
  expect heirs.size == mother_count
  expect Temperament.all.all(temperament => heirs.any(heir => heir.temperament == temperament))
}

test "more cuckoos come after a summer that hatched many" {
  counts = [0, 6, 9, 30].map(
    hatched => Report.new(1, [score("Ada", :bold, 0, hatched)]).cuckoos_next_summer()
  )
  expect counts == [2, 4, 5, 6]
}

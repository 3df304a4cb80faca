// The whole world, which moves on a tick at a time. It knows nothing of the page or the GPU.
import random { Rng }
import shading { Vec2 }
import ../rules/cargo { Cargo }
import ../rules/calendar { Date, ticks_per_second }
import ../rules/layout { mother_count }
import ../rules/mind { Temperament }
import ../rules/wall { Source, Wall }
import ./brood { Brood }
import ./cuckoo { Cuckoo }
import ./mother { Mother }
import ./news { Event }
import ./report { Heir, Report }
import ./supplies

const replenishing_ticks = 4 * ticks_per_second
const founders: [Temperament; mother_count] = [:bold, :watchful, :wary, :watchful, :wary, :bold]

const names: List<Text> = [
  "Ada", "Bea", "Cleo", "Dot", "Edie", "Fern", "Gwen", "Hazel", "Ivy", "June", "Kit", "Lola",
  "Mabel", "Nell", "Olive", "Pia", "Quinn", "Rosa", "Sage", "Tess", "Una", "Vera", "Wren", "Zita",
]

// `last_report` is from the latest hatching day that has finished.
pub type Colony {
  pub readonly date: Date = Date {},
  pub readonly wall: Wall = Wall.new(),
  pub readonly mothers: List<Mother> = [],
  pub readonly cuckoos: List<Cuckoo> = [],
  pub readonly brood: Brood = Brood.new(),
  pub readonly last_report: Report? = none,
  rng: Rng,
}

pub fn Colony.new(seed: u64, cuckoo_count: Size = 3) -> Colony {
  var colony = Colony { rng: random.new(seed) }
  colony.populate(founders.map(temperament => Heir { temperament }), cuckoo_count)
  for _ in 0..4 { supplies.replenish(edit colony.wall, edit colony.rng) }
  colony
}

fn Colony.populate(edit self, heirs: [Heir], cuckoo_count: Size) {
  @mothers = []
  for id, heir in heirs {
    name = names[((@date.summer - 1) * mother_count + id) % names.size]
    @mothers.push(Mother.new(id, name, heir.parent, heir.temperament, @rng.next()))
  }

  first_seed = @rng.next()
  @cuckoos = List.filled_by(cuckoo_count, id => Cuckoo.new(id, first_seed +% u64(id)))
}

// Returns none if there's too much lying about already.
pub fn Colony.put_out(edit self, cargo: Cargo, near: Vec2) -> Source? {
  if @wall.sources.size >= supplies.most_sources { return none }
  source = supplies.fresh_source(supplies.free_place(near), cargo)
  @wall.supply(source)
  source
}

pub fn Colony.sweep(edit self, at: Vec2) -> Source? { @wall.sweep(at) }

// Moves on by one tick, and returns what happened.
pub fn Colony.step(edit self) -> ignorable List<Event> {
  var events = List<Event>()
  @date = @date.next()
  if @date.tick == 0 { @begin_summer(edit events) }
  if @date.tick % replenishing_ticks == 0 { supplies.replenish(edit @wall, edit @rng) }

  figures = @cuckoos.filter_map(cuckoo => cuckoo.figure())
  for edit mother in @mothers { mother.step(edit @wall, @date, figures, edit events) }

  charges = @mothers.filter(mother => mother.activity is :chasing(_)).map(mother => mother.body.at)
  for edit cuckoo in @cuckoos { cuckoo.step(edit @wall, @date, charges, edit events) }

  if @date.is_hatching_day() { @hatch(edit events) }
  events
}

pub fn Colony.run_for(edit self, seconds: Int) {
  for _ in 0..seconds * ticks_per_second { @step() }
}

pub fn Colony.report_so_far(self) -> Report {
  Report.new(@date.summer, @mothers.map(mother => report.score_of(mother, @wall, @brood)))
}

fn Colony.hatch(edit self, edit events: List<Event>) {
  @brood.step(@wall, @date, edit @rng, edit events)
  if @last_report?.summer != @date.summer and @brood.is_complete(@wall) {
    @last_report = @report_so_far()
    events.push(:all_hatched)
  }
}

// The winter takes the old pots and the old wasps, and leaves the supplies where they were.
fn Colony.begin_summer(edit self, edit events: List<Event>) {
  results = @report_so_far()
  old_wall = replace(edit @wall, Wall.new())
  for source in old_wall.sources { @wall.supply(source) }
  @brood = Brood.new()
  @populate(results.heirs(edit @rng), results.cuckoos_next_summer())
  events.push(:new_summer)
}

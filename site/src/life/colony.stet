// The whole world, which moves on a tick at a time. It knows nothing of the page or the GPU.
import random { Rng }
import ../rules/calendar { Date, ticks_per_second }
import ../rules/layout { mother_count }
import ../rules/mind { Temperament }
import ../rules/wall { Wall }
import ./cuckoo { Cuckoo }
import ./mother { Mother }
import ./news { Event }
import ./supplies

const replenishing_ticks = 4 * ticks_per_second
const names: List<Text> = ["Ada", "Bea", "Cleo", "Dot", "Edie", "Fern"]

pub type Colony {
  pub readonly date: Date = Date {},
  pub readonly wall: Wall = Wall.new(),
  pub readonly mothers: List<Mother>,
  pub readonly cuckoos: List<Cuckoo>,
  rng: Rng,
}

pub fn Colony.new(seed: u64, cuckoo_count: Size = 3) -> Colony {
  var rng = random.new(seed), mothers = List<Mother>()
  for id in 0..mother_count {
    temperament = Temperament.all[(id + id / 3) % Temperament.all.size]
    mothers.push(Mother.new(id, names[id], temperament, rng.next()))
  }

  first_seed = rng.next()
  cuckoos = List.filled_by(cuckoo_count, id => Cuckoo.new(id, first_seed +% u64(id)))
  var colony = Colony { mothers, cuckoos, rng }
  for _ in 0..4 { supplies.replenish(edit colony.wall, edit colony.rng) }
  colony
}

// Moves on by one tick, and returns what happened.
pub fn Colony.step(edit self) -> ignorable List<Event> {
  var events = List<Event>()
  @date = @date.next()
  if @date.tick % replenishing_ticks == 0 { supplies.replenish(edit @wall, edit @rng) }

  figures = @cuckoos.filter_map(cuckoo => cuckoo.figure())
  for edit mother in @mothers { mother.step(edit @wall, @date, figures, edit events) }

  charges = @mothers.filter(mother => mother.activity is :chasing(_)).map(mother => mother.body.at)
  for edit cuckoo in @cuckoos { cuckoo.step(edit @wall, @date, charges, edit events) }
  events
}

pub fn Colony.run_for(edit self, seconds: Int) {
  for _ in 0..seconds * ticks_per_second { @step() }
}

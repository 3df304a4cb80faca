// The card that describes the wasp or the pot that the viewer has picked.
import icons { Icon }
import ../life/subject { Subject }
import ../rules/layout { MotherId, PotId }
import ../rules/pot { capacity }
import ./game
import ./parts { IconButton, Star, Swatch }
import ./viewer
import ./viewpoint
import ./words

pub view Card(subject: Subject) {
  <aside
    class="card-of-facts panel"
    class.following={viewpoint.is_following}
    aria-label="Field notes"
  >
    <IconButton label="Close" on.click={viewer.select(none)}><Icon name={icons.x}/></IconButton>
    match subject {
      :mother(id) => <MotherFacts id={id}/>
      :cuckoo(index) => <CuckooFacts index={index}/>
      :pot(id) => <PotFacts id={id}/>
    }
    if subject is not :pot(_) {
      <div class="choices">
        <button
          type="button"
          class="small"
          aria-pressed={viewpoint.is_following}
          on.click={viewpoint.toggle_following()}
        >
          "Follow her"
        </button>
        if subject is :mother(id) { <Backing id={id}/> }
      </div>
    }
  </aside>
}

view Backing(id: MotherId) {
  live offer = game.contest.offer()

  if @offer is :open | :overspent {
    <button type="button" class="small primary" disabled={@offer != :open} on.click={game.back(id)}>
      "Back her"
    </button>
  }
  if @offer == :overspent { <p>"You've put out too much to back anyone."</p> }
  if @offer == :too_late { <p>"Too late to back anyone this summer."</p> }
}

view MotherFacts(id: MotherId) {
  mother = game.colony.mothers[id]

  <h2>
    if game.contest.backed == id { <Star hex={mother.mind.temperament.hex}/> }
    "{mother.mind.temperament.label} {mother.name}"
  </h2>
  if mother.parent is some(parent) { <p>"She's a daughter of {parent}."</p> }
  <p>{words.habit(mother.mind.temperament)}</p>
  <p>{words.last_sighting(mother)}</p>
}

view CuckooFacts(index: Size) {
  thief = game.colony.cuckoos.get(index) else return

  <h2>"A cuckoo wasp"</h2>
  <p>{words.cuckoo_status(game.colony, thief)}</p>
  for mother in game.colony.mothers key mother.id {
    if words.lesson(mother.name, thief.routines[mother.id]) is some(lesson) {
      <p class="muted">{lesson}</p>
    }
  }
}

view PotFacts(id: PotId) {
  jar = game.colony.wall.pots[id]

  <h2>"{words.owner_name(game.colony, id)}'s jar"</h2>
  <p>{words.pot_status(game.colony, id)}</p>
  <p class="pellets">
    "{jar.pellets().size.with_noun("pellet", "pellets")} of mud"
    for k, clay in jar.pellets() key k { <Swatch hex={clay.hex}/> }
  </p>
  <p>"{jar.food} of {capacity} caterpillars"</p>
  <p>{words.visitors(jar)}</p>
}

// What a tap does. It goes by what was there as the press began, since the wasps and the view may
// have moved on by the time that it ends.
import shading { Vec2 }
import ../life/colony { Colony }
import ../life/subject { Subject }
import ../rules/layout { MotherId }

// `nameplate` is the one that's in front of the place, and `subject` is the wasp or the pot there.
pub type Aim {
  summer: Int,
  place: Vec2,
  nameplate: MotherId?,
  subject: Subject?,
  is_on_supply: Bool,
}

pub type Effect = open(Subject) | use_tool(Vec2) | nothing

pub fn Aim.new(colony: Colony, place: Vec2, nameplate: MotherId?) -> Aim {
  Aim {
    summer: colony.date.summer,
    place,
    nameplate,
    subject: subject.at(colony, place),
    is_on_supply: colony.wall.supplies.any(supply => supply.covers(place)),
  }
}

// The summer and the tool are those at the end of the press.
pub fn Aim.effect(self, summer: Int, has_broom: Bool) -> Effect {
  found = @card(has_broom) else return :use_tool(@place)

  // Last summer's wasps and pots have gone.
  if summer == @summer { :open(found) } else { :nothing }
}

// The broom reaches through a nameplate to a supply that's under it.
fn Aim.card(self, has_broom: Bool) -> Subject? {
  mother = @nameplate else return @subject
  if has_broom and @is_on_supply { @subject } else { Subject.mother(mother) }
}

// `pressed` is the colony as the press began.
pub proof fn goes_by_what_was_pressed(
  pressed: Colony,
  place: Vec2,
  nameplate: MotherId?,
  summer: Int,
  has_broom: Bool,
) {
  spec effect = Aim.new(pressed, place, nameplate).effect(summer, has_broom)
  spec found = subject.at(pressed, place)
  spec is_sweeping_supply = has_broom and pressed.wall.supplies.any(supply => supply.covers(place))

  // A press that begins on a wasp or a pot never puts out or sweeps a supply, and one on a
  // nameplate never puts one out.
  claim if found is not none or (nameplate is not none and not has_broom) {
    effect is not :use_tool(_)
  }

  // No card opens for something that has gone.
  claim if summer != pressed.date.summer { effect is not :open(_) }

  claim if nameplate is some(mother) and not is_sweeping_supply {
    identical(
      effect,
      if summer == pressed.date.summer { Effect.open(:mother(mother)) } else { :nothing },
    )
  } else if found is some(picked) {
    identical(effect, if summer == pressed.date.summer { Effect.open(picked) } else { :nothing })
  } else {
    identical(effect, Effect.use_tool(place))
  }
}

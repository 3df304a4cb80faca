// The things that happen which are worth telling the viewer about.
import shading { Vec2 }
import ../rules/cargo { Cargo }
import ../rules/hatching { Outcome }
import ../rules/layout { MotherId, PotId }
import ../rules/mind { Reason }

pub type Event =
  | gathered(at: Vec2, cargo: Cargo)
  | sealed(pot: PotId, reason: Reason)
  | gave_chase(mother: MotherId)
  | repelled(at: Vec2)
  | intruded(pot: PotId)
  | hatched(pot: PotId, outcome: Outcome)
  | all_hatched
  | new_summer

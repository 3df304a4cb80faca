import ../life/mother { half_stocked }
import ../rules/mind { Figure }

type Glow = unlit | faint | bright

// This runs the shader, at noon and with very small pixels.
fn glow_at(sign: Sign, place: Vec2) -> Glow {
  opacity = sign.color_at(place, Light.new(0.5, 0, 0.0001)).a
  if opacity > 0.5 { :bright } else if opacity > 0.1 { :faint } else { :unlit }
}

fn ahead_of(mother: Mother, distance: F32) -> Vec2 {
  mother.body.at + mother.body.facing * distance
}

test "as she stocks, she notices a still cuckoo in the bright part of her cone, and not the faint" {
  for (distance, glow) in [(6.0, Glow.bright), (7.1, :faint), (12.0, :faint), (19.1, :unlit)] {
    var it = half_stocked(:bold)
    at = ahead_of(it.mother, F32(distance))
    expect glow_at(view_of(it.mother), at) == glow
    it.step([Figure { at, is_moving: false }])
    expect (it.mother.mind.since_sighting is not none) == (glow == :bright)
  }
}

test "while she chases or stands guard, all of her cone is bright" {
  var it = half_stocked(:watchful)
  it.step([Figure { at: ahead_of(it.mother, 6), is_moving: false }])
  expect it.mother.activity is :chasing(_)
  if each(false, true) { it.run_until(now => now.mother.activity == :guarding) }

  glows = [6.0, 12.0, 18.9, 19.1].map(
    distance => glow_at(view_of(it.mother), ahead_of(it.mother, F32(distance)))
  )
  expect glows == [:bright, :bright, :bright, :unlit]
}

// She looks as each tick begins, so what she sees then is what was in the picture.
test "all summer, a mother sees just the cuckoos that her cone says, and any right beside her" {
  set_time_limit(3m)
  var colony = Colony.new(each(1, 8), cuckoo_count: 6), cases = Set<(Glow, Bool)>()
  while not colony.date.is_leaving_time() {
    before = copy colony
    colony.step()
    for id, mother in colony.mothers {
      cone = all(before, :mother(id))
          .first_where(sign => sign.kind == :view and sign.at == before.mothers[id].body.at)
        else panic("she has no cone")
      for figure in before.cuckoos.filter_map(thief => thief.figure()) {
        glow = glow_at(cone, figure.at)
        cases.add((glow, figure.is_moving))
        expect mother.mind.in_view.has(figure)
          == (glow == :bright
            or (glow == :faint and figure.is_moving)
            or layout.are_within(cone.at, figure.at, 4))
      }
    }
  }

  expect cases.size == 6
}

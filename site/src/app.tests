import shading { vec2 }
import test_tabs { open_tab }
import ./rules/layout
import ./viewing { is_jewel, looks_like, open_garden }

with test_tabs

const caterpillar_green: u32 = 0xb4e23c

test "a warm wall with stone ledges stands between the sky and the soil" {
  set_time_limit(3m)
  visit = open_garden()
  (sky, wall) = (visit.color_at(vec2(60, 2)), visit.color_at(vec2(96, 19)))
  (ledge, soil) = (visit.color_at(vec2(112, 51)), visit.color_at(vec2(2, 87)))
  expect sky.b > sky.r
  expect wall.r > 220 and wall.r > wall.b + 50
  expect ledge.r < 200 and ledge.r < ledge.b + 60
  expect soil.r < 170 and soil.b < 100
}

test "a sealed pot shows each pellet as a band, and each caterpillar as a bead" {
  set_time_limit(3m)
  visit = open_garden()
  sealed =
    List.filled_by(layout.pot_count, id => id).filter(id => visit.twin.wall.pots[id].is_sealed())
  expect sealed.size >= 3
  for id in sealed {
    pot = visit.twin.wall.pots[id]
    for k, clay in pot.coils {
      expect looks_like(visit.color_at(layout.rim_of(id, k) - vec2(0.3, 0.3)), clay.hex)
    }

    expect looks_like(visit.color_at(layout.rim_of(id, 6) - vec2(0, 0.5)), pot.lid?.hex else 0)
    for k in 0..6 {
      bead = visit.color_at(layout.rim_of(id, 0) + vec2((F32(k) - 2.5) * 0.96, 1.05))
      expect (bead.g > bead.b + 60) == (k < pot.food)
    }
  }
}

test "mud shows in its color, and a sprig has caterpillars on its leaves" {
  set_time_limit(3m)
  visit = open_garden()
  for source in visit.twin.wall.sources {
    if visit.twin.mothers.any(mother => layout.are_within(mother.body.at, source.at, 6)) {
      continue
    }

    if source.cargo is :pellet(clay) {
      expect looks_like(visit.color_at(source.at - vec2(0, 0.6)), clay.hex)
    } else {
      first_leaf = List.filled_by(12, k => source.at + shading.direction(F32(k) * 0.03 - 4.2) * 3.5)
      expect first_leaf.any(place => looks_like(visit.color_at(place), caterpillar_green))
    }
  }
}

test "each mother is drawn where she is, with the mark of her temperament" {
  set_time_limit(3m)
  visit = open_garden()
  for mother in visit.twin.mothers {
    expect looks_like(visit.color_at(mother.body.at), mother.mind.temperament.hex)
  }
}

test "each cuckoo is drawn where she is, in emerald and sapphire" {
  set_time_limit(3m)
  visit = open_garden()
  expect visit.twin.cuckoos.size == 3
  for cuckoo in visit.twin.cuckoos {
    expect is_jewel(visit.color_at(cuckoo.body.at + cuckoo.body.facing * 0.3))
  }
}

test "a browser with no GPU is told so" {
  tab = open_tab("/")
  expect tab.is_visible("This page needs WebGPU.")
}

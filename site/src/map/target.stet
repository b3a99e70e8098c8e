// What the pointer can touch.
import shading { Vec2 }
import ../rules/chain { Chain }
import ../rules/network { Place }
import ./atlas { Atlas, Course, plaza_radius, winding_of }

// A road is known by the buyer at its foot.
pub type Target = site(Place) | road(Place)

const reach: F32 = 24

pub fn target_at(atlas: Atlas, chain: Chain, point: Vec2) -> Target? {
  var nearby = List<(F32, Target)>()
  for place in Place.all {
    if (point - atlas.center(place)).length() <= plaza_radius(place.tier) + 6 {
      return :site(place)
    }

    course = atlas.course(place, winding_of(chain.at(place).road.grade))
    nearby.push((distance_to(course, point), :road(place)))
  }

  nearby.sort_with((a, b) => a.0 < b.0)
  (distance, target) = try nearby.first()
  if distance <= reach { target } else { none }
}

fn distance_to(course: Course, point: Vec2) -> F32 {
  var nearest = F32.infinity()
  for step in course.points() { nearest = min(nearest, (step - point).length()) }
  nearest
}

test "every site and every road can be touched, and open country can't" {
  atlas = Atlas { is_tall: each(false, true) }
  for place in Place.all {
    expect target_at(atlas, Chain(), atlas.center(place)) == :site(place)
    expect target_at(atlas, Chain(), atlas.course(place, 1).at(0.5)) == :road(place)
  }

  expect target_at(atlas, Chain(), atlas.size() / 2) is none
}

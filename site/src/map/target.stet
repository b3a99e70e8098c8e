// What the pointer can touch.
import shading { Vec2 }
import ../rules/chain { Chain }
import ../rules/network { Place }
import ./atlas { Atlas, Course, plaza_radius, winding_of }

// A road or a wire is known by the buyer at its foot.
pub type Target = site(Place) | road(Place) | wire(Place)

pub fn Target.place(self) -> Place {
  match self {
    :site(place) | :road(place) | :wire(place) => place
  }
}

// A wire that has come down gives way to its buyer.
pub fn Target.as_it_stands(self, chain: Chain) -> Target {
  if self is :wire(buyer) and not chain.at(buyer).is_wired { :site(buyer) } else { self }
}

// A wire that's being drawn from a site.
pub data Pull { from: Place, to: Vec2 }

// The site under a point, or else whatever is nearest to it and within reach.
pub fn target_at(atlas: Atlas, chain: Chain, point: Vec2, reach: F32 = 24) -> Target? {
  var nearby = List<(F32, Target)>()
  for place in Place.all {
    from_rim = (point - atlas.center(place)).length() - plaza_radius(place.tier)
    nearby.push((from_rim, :site(place)))

    course = atlas.course(place, winding_of(chain.at(place).road.grade))
    nearby.push((distance_to(course, point), :road(place)))
    if chain.at(place).is_wired {
      nearby.push((distance_to(atlas.wire(place), point), :wire(place)))
    }
  }

  nearby.sort_with((a, b) => a.0 < b.0)
  (distance, target) = try nearby.first()
  if distance <= reach { target } else { none }
}

fn distance_to(course: Course, point: Vec2) -> F32 {
  var nearest = F32.infinity()
  for step in course.points() { nearest = min(nearest, (step - point).length()) }
  nearest
}

test "every site and every road can be touched, and open country can't" {
  atlas = Atlas { is_tall: each(false, true) }
  for place in Place.all {
    expect target_at(atlas, Chain(), atlas.center(place)) == :site(place)
    expect target_at(atlas, Chain(), atlas.course(place, 1).at(0.5)) == :road(place)
  }

  expect target_at(atlas, Chain(), atlas.size() / 2) is none
}

test "with every wire up, each wire and each road can still be touched" {
  atlas = Atlas { is_tall: each(false, true) }
  buyers = Place.all.filter(place => place.tier != :factory)
  var chain = Chain()
  for buyer in buyers { chain.set_wire(buyer, true) }
  for buyer in buyers {
    expect target_at(atlas, chain, atlas.wire(buyer).at(0.5)) == :wire(buyer)
    expect target_at(atlas, chain, atlas.course(buyer, 1).at(0.5)) == :road(buyer)
  }
}

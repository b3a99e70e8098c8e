// Where everything is, in the map's own units.
import math { pi }
import shading { Vec2, sin, vec2 }
import ../rules/network { Place, Tier, supplier_of }
import ../rules/road { Grade }

// `bow` is how far the place's road curves aside, to keep clear of its neighbor's.
data Plot { x: F32, y: F32, bow: F32 }

table plot_of(place: Place) -> Plot {
  :corner_shop     => Plot { x: 290, y: 72, bow: -48 }
  :hill_stores     => Plot { x: 120, y: 152, bow: 14 }
  :elm_grocer      => Plot { x: 305, y: 248, bow: -44 }
  :ferry_kiosk     => Plot { x: 140, y: 330, bow: 16 }
  :quay_market     => Plot { x: 115, y: 494, bow: -20 }
  :mill_pantry     => Plot { x: 295, y: 580, bow: 44 }
  :fen_grocer      => Plot { x: 135, y: 676, bow: -6 }
  :last_stop       => Plot { x: 310, y: 764, bow: 48 }
  :hill_depot      => Plot { x: 600, y: 122, bow: -30 }
  :ferry_depot     => Plot { x: 625, y: 312, bow: 20 }
  :quay_depot      => Plot { x: 610, y: 528, bow: -20 }
  :fen_depot       => Plot { x: 630, y: 722, bow: 30 }
  :north_warehouse => Plot { x: 1010, y: 218, bow: 16 }
  :south_warehouse => Plot { x: 1020, y: 626, bow: -16 }
  :north_factory   => Plot { x: 1460, y: 204, bow: 0 }
  :south_factory   => Plot { x: 1470, y: 644, bow: 0 }
}

// Each site stands on a round plaza, which its ring chart grows to fill.
pub table plaza_radius(tier: Tier) -> F32 {
  :shop      => 48
  :depot     => 72
  :warehouse => 112
  :factory   => 148
}

pub fn hub_radius(tier: Tier) -> F32 { 11 + plaza_radius(tier) * 0.23 }

// How much a road winds from side to side.
pub table winding_of(grade: Grade) -> F32 {
  :track            => 1
  :paved            => 0.45
  :highway or :line => 0
}

// The chain runs from left to right, or from top to bottom if the window `is_tall`.
pub data Atlas { is_tall: Bool = false }

// Turns a direction on the wide map into the same one on this map, or back.
pub fn Atlas.orient(self, point: Vec2) -> Vec2 {
  if @is_tall { vec2(point.y, point.x) } else { point }
}

// On the tall map, the sites are spread out across the chain and drawn together along it, so that
// it fills a phone's width and has room for their names.
fn Atlas.stretch(self) -> Vec2 {
  if @is_tall { vec2(0.88, 1.67) } else { vec2(1, 1) }
}

// These convert between a spot on the wide map and the same spot on this one.
pub fn Atlas.from_wide(self, point: Vec2) -> Vec2 { @orient(point * @stretch()) }
pub fn Atlas.to_wide(self, point: Vec2) -> Vec2 { @orient(point) / @stretch() }

pub fn Atlas.size(self) -> Vec2 { @from_wide(vec2(1800, 830)) }

pub fn Atlas.center(self, place: Place) -> Vec2 {
  @from_wide(vec2(plot_of(place).x, plot_of(place).y))
}

// Where a site's name plate hangs.
pub fn Atlas.foot(self, place: Place) -> Vec2 { @center(place) + vec2(0, plaza_radius(place.tier)) }

// Where a factory's production line starts.
pub fn Atlas.works(self, factory: Place) -> Vec2 { @center(factory) + @orient(vec2(272, 0)) }

// A road's course, from the buyer's gate to the supplier's, which curves `toward` a third point.
pub data Course { from: Vec2, toward: Vec2, to: Vec2, winding: F32 }

pub fn Atlas.course(self, buyer: Place, winding: F32) -> Course {
  supplier = supplier_of(buyer) else {
    (from, to) = (@gate(buyer, @works(buyer)), @works(buyer))
    return Course { from, toward: from.mix(to, 0.5), to, winding }
  }

  @arc(buyer, supplier, plot_of(buyer).bow, winding)
}

// A wire arches out beyond its road, clear of the traffic.
pub fn Atlas.wire(self, buyer: Place) -> Course {
  supplier = supplier_of(buyer) else panic("a factory has no supplier to be wired to")
  bow = plot_of(buyer).bow
  @arc(buyer, supplier, bow + bow.sign() * (36 + plaza_radius(buyer.tier) * 0.75), 0)
}

fn Atlas.arc(self, buyer: Place, supplier: Place, bow: F32, winding: F32) -> Course {
  (start, end) = (@center(buyer), @center(supplier))
  along = @orient(end - start).normalize_or_zero()
  toward = start.mix(end, 0.5) + @orient(vec2(-along.y, along.x)) * bow
  Course { from: @gate(buyer, toward), toward, to: @gate(supplier, toward), winding }
}

// The point on the rim of a plaza that's nearest to `facing`.
pub fn Atlas.gate(self, place: Place, facing: Vec2) -> Vec2 {
  @center(place) + (facing - @center(place)).normalize_or_zero() * plaza_radius(place.tier)
}

pub fn Course.span(self) -> F32 { (@to - @from).length() }
pub fn Course.bearing(self) -> Vec2 { (@to - @from).normalize_or_zero() }

// `along` runs from 0 at the buyer to 1 at the supplier.
pub fn Course.at(self, along: F32) -> Vec2 {
  curve = @from.mix(@toward, along).mix(@toward.mix(@to, along), along)
  bends = (@span() / 44).round()
  sway = sin(along * bends * pi) * min(sin(along * pi) * 1.8, 1) * @winding * 13
  curve + @bearing().perpendicular() * sway
}

pub fn Course.heading(self, along: F32) -> Vec2 {
  (@at(along + 0.02) - @at(along - 0.02)).normalize_or_zero()
}

// Points along the whole course, close enough together to look like a curve.
pub fn Course.points(self) -> List<Vec2> {
  pieces = (@span() / 6).to_int_clamped(1, 400)
  List.filled_by(pieces + 1, k => @at(F32(k) / F32(pieces)))
}

// How far a point is from the middle of the river that runs between the two firms.
pub fn Atlas.river_distance(self, point: Vec2) -> F32 {
  at = @to_wide(point)
  (at.y - 414 - sin(at.x * 0.0085 + 2.4) * 13 - sin(at.x * 0.021) * 6).abs()
}

test "no two plazas touch, and no road crosses one" {
  atlas = Atlas { is_tall: each(false, true) }
  for place in Place.all {
    for other in Place.all {
      gap = (atlas.center(place) - atlas.center(other)).length() - plaza_radius(place.tier)
      expect other == place or gap > plaza_radius(other.tier) + 20
      for point in atlas.course(other, 1).points() {
        expect (point - atlas.center(place)).length() > plaza_radius(place.tier) - 1
      }
    }
  }
}

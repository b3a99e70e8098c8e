// Who supplies whom. There are two firms of the same shape, so that one can be the other's control.
import ./habits { first_habits }

pub table Tier | shops_served: Size {
  shop         | 1
  depot        | 2
  warehouse    | 4
  factory      | 4
}

pub table Firm | title: Str {
  north        | "North"
  south        | "South"
}

// The firms that the charts are about.
pub table Scope | title: Str | firm: Firm? {
  north         | "North"    | :north
  south         | "South"    | :south
  both          | "Both"     | none
}

pub fn Scope.has(self, firm: Firm) -> Bool { @firm is none or @firm == firm }

pub table Place   | title: Str        | tier: Tier | firm: Firm {
  corner_shop     | "Corner Shop"     | :shop      | :north
  hill_stores     | "Hill Stores"     | :shop      | :north
  elm_grocer      | "Elm Grocer"      | :shop      | :north
  ferry_kiosk     | "Ferry Kiosk"     | :shop      | :north
  quay_market     | "Quay Market"     | :shop      | :south
  mill_pantry     | "Mill Pantry"     | :shop      | :south
  fen_grocer      | "Fen Grocer"      | :shop      | :south
  last_stop       | "Last Stop"       | :shop      | :south
  hill_depot      | "Hill Depot"      | :depot     | :north
  ferry_depot     | "Ferry Depot"     | :depot     | :north
  quay_depot      | "Quay Depot"      | :depot     | :south
  fen_depot       | "Fen Depot"       | :depot     | :south
  north_warehouse | "North Warehouse" | :warehouse | :north
  south_warehouse | "South Warehouse" | :warehouse | :south
  north_factory   | "North Factory"   | :factory   | :north
  south_factory   | "South Factory"   | :factory   | :south
}

pub table supplier_of(place: Place) -> Place? {
  :corner_shop or :hill_stores     => :hill_depot
  :elm_grocer or :ferry_kiosk      => :ferry_depot
  :quay_market or :mill_pantry     => :quay_depot
  :fen_grocer or :last_stop        => :fen_depot
  :hill_depot or :ferry_depot      => :north_warehouse
  :quay_depot or :fen_depot        => :south_warehouse
  :north_warehouse                 => :north_factory
  :south_warehouse                 => :south_factory
  :north_factory or :south_factory => none
}

// The crates that a shop sells on an ordinary day.
pub const usual_sales = 20

pub fn Place.usual_trade(self) -> Size { @tier.shops_served * usual_sales }
pub fn Place.usual_stock(self) -> Size { @usual_trade() * first_habits.cover.days }

pub fn Firm.places(self) -> List<Place> {
  claim every place: Place { result.has(place) == (place.firm == self) }
  claim every later in 0..result.size {
    every earlier in 0..later { result[earlier] != result[later] }
  }

  Place.all.filter(place => place.firm == self)
}

pub fn Place.buyers(self) -> List<Place> {
  claim every buyer: Place { result.has(buyer) == (supplier_of(buyer) == self) }
  claim every later in 0..result.size {
    every earlier in 0..later { result[earlier] != result[later] }
  }

  claim if @tier == :shop { result.is_empty() }
  claim result.size <= 2 and not result.has(self)

  Place.all.filter(buyer => supplier_of(buyer) == self)
}

// The buyers whose roads lead from one place to the other, in either direction. It's empty unless
// one of the two is upstream of the other.
pub fn route(one: Place, other: Place) -> List<Place> {
  claim every buyer in result { buyer.tier != :factory and buyer.firm == one.firm }

  (low, high) = if Int(one.tier) < Int(other.tier) { (one, other) } else { (other, one) }
  var buyers = List<Place>(), at = low
  while at != high {
    invariant at.firm == low.firm
    invariant every buyer in buyers { buyer.tier != :factory and buyer.firm == low.firm }

    buyers.push(at)
    at = supplier_of(at) else return []
  }

  buyers
}

expect route(:north_warehouse, :elm_grocer) == [:elm_grocer, :ferry_depot]
expect route(:elm_grocer, :hill_depot) == []
expect route(:elm_grocer, :elm_grocer) == []

test "a supplier's usual trade is that of its buyers" {
  for place in Place.all.filter(place => place.tier != :shop) {
    expect place.usual_trade() == place.buyers().sum(buyer => buyer.usual_trade())
  }
}

test "each firm is a factory and all that it supplies" {
  expect (Place.north_factory.firm, Place.south_factory.firm) == (:north, :south)
  for place in Place.all { expect (supplier_of(place) else place).firm == place.firm }
}

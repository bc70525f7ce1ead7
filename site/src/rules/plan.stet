// The house as it stood in one century. Lengths are whole centimeters on the ground.
import json { Json }
import ./ground { Cell, square }
import ./rect { Rect, Spot }

// The eras are in the order that their sheets are stacked, with today's at the bottom.
pub table Era | year: Int | wall_thickness: Int {
  today       | 2027      | 20
  edwardian   | 1908      | 28
  regency     | 1816      | 34
  georgian    | 1724      | 42
  jacobean    | 1611      | 50
}

pub Era is Json

pub const era_count = 5
pub const old_eras: List<Era> = [:edwardian, :regency, :georgian, :jacobean]

// The era whose sheet lies directly beneath this one's. Nothing is later than today.
pub fn Era.later(self) -> Era { Era.all[max(Int(self) - 1, 0)] }

pub table Kind | title: Str | fate: Str {
  chimney      | "Chimney"  | "pulled down"
  stair        | "Stair"    | "taken out"
  pillar       | "Pillar"   | "taken out"
  oven         | "Oven"     | "bricked up"
  trapdoor     | "Trapdoor" | "floored over"
  well         | "Well"     | "filled in"
  oak          | "Oak"      | "felled"
  yew          | "Yew"      | "felled"
  dovecote     | "Dovecote" | "pulled down"
  sundial      | "Sundial"  | "carted off"
  pond         | "Pond"     | "drained"
}

pub fn Kind.is_indoors(self) -> Bool { self is :chimney | :stair | :pillar | :oven | :trapdoor }

// Two plans show the same feature if they have the same kind of thing on the same spot.
pub data Feature { kind: Kind, spot: Spot }

pub const feature_count = 7

// A feature's position in its plan's list.
pub type FeatureId = Int where 0 <= it < feature_count

pub data Plan { rooms: List<Rect>, walls: List<Rect>, features: List<Feature> }

pub fn Plan.blocks(self, cell: Cell) -> Bool { @walls.any(wall => wall.touches(square(cell))) }

pub fn Plan.shared_with(self, other: Plan) -> Int {
  @features.count(feature => other.features.has(feature))
}

// A feature can only be identified if it has a spot to itself.
pub fn Plan.has_distinct_features(self) -> Bool {
  claim result == every i in 0..@features.size {
    every j in 0..i { @features[i].spot != @features[j].spot }
  }

  for i, feature in @features {
    if @features[..i].any(other => other.spot == feature.spot) { return false }
  }

  true
}

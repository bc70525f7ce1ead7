// The pins that hold one sheet to the sheet beneath it.
import json { Json }
import ./house { House }
import ./plan { Era, FeatureId }

pub data Pin { above: FeatureId, below: FeatureId }
pub Pin is Json

// Pins join like to like. Among unlike features, three could fit by luck and settle a sheet
// wrongly. `era` is that of the upper sheet.
pub fn Pin.joins_alike(self, house: House, era: Era) -> Bool {
  claim if era != :today {
    (upper, lower) = (house.plans[Int(era)], house.plans[Int(era) - 1])
    result == (upper.features[@above].kind == lower.features[@below].kind)
  }

  house.plan(era).features[@above].kind == house.plan(era.later()).features[@below].kind
}

// They're in the order that they were pushed in.
pub type Pins { pub readonly all: List<Pin> }
  // No feature, on either sheet, has two pins.
  // allow(slow-guard): an eighth pin has to repeat a feature, which ends the check.
  claim every i in 0..@all.size {
    every j in 0..i { are_apart(@all[i], @all[j]) }
  }

pub Pins is Json

fn are_apart(a: Pin, b: Pin) -> Bool { a.above != b.above and a.below != b.below }

// This spells the rule out, since the type's claim and the code both rely on `are_apart`.
pub proof fn no_feature_has_two_pins(pins: Pins) {
  claim every i, pin in pins.all {
    every j, other in pins.all {
      i == j or (pin.above != other.above and pin.below != other.below)
    }
  }
}

pub fn Pins.new() -> Pins { Pins { all: [] } }

// Returns false, and changes nothing, if the pin's features are of different kinds.
pub fn Pins.add(edit self, pin: Pin, house: House, era: Era) -> Bool {
  claim result == pin.joins_alike(house, era)
  claim if result {
    @all == (old @all).filter(other => are_apart(other, pin)) + [pin]
  }

  claim if not result { identical(self, old self) }

  if not pin.joins_alike(house, era) { return false }
  @push(pin)
  true
}

// The new pin replaces any that were in either of its features.
fn Pins.push(edit self, pin: Pin) {
  claim @all == (old @all).filter(other => are_apart(other, pin)) + [pin]

  @all.retain(other => are_apart(other, pin))
  @all.push(pin)
}

pub fn Pins.pull(edit self, pin: Pin) {
  claim @all == (old @all).filter(other => other != pin)

  @all.retain(other => other != pin)
}

pub fn Pins.pull_unlike(edit self, house: House, era: Era) {
  claim @all == (old @all).filter(pin => pin.joins_alike(house, era))

  @all.retain(pin => pin.joins_alike(house, era))
}

test "a pin replaces those in either of its features, and leaves the rest" {
  var pins = Pins()
  for id in 0..3 { pins.push(Pin { above: id, below: id }) }
  pins.push(Pin { above: 0, below: 2 })
  expect pins.all == [Pin { above: 1, below: 1 }, Pin { above: 0, below: 2 }]
  pins.pull(Pin { above: 1, below: 1 })
  expect pins.all == [Pin { above: 0, below: 2 }]
}

// The pins that hold one sheet to the sheet beneath it.
import json { Json }
import ./plan { FeatureId }

pub data Pin { above: FeatureId, below: FeatureId }
pub Pin is Json

// They're in the order that they were pushed in.
pub type Pins { pub readonly all: List<Pin> }
  // No feature, on either sheet, has two pins.
  // allow(slow-guard): an eighth pin has to repeat a feature, which ends the check.
  claim every i in 0..@all.size {
    every j in 0..i { are_apart(@all[i], @all[j]) }
  }

pub Pins is Json

fn are_apart(a: Pin, b: Pin) -> Bool { a.above != b.above and a.below != b.below }

pub fn Pins.new() -> Pins { Pins { all: [] } }

// The new pin replaces any that were in either of its features.
pub fn Pins.push(edit self, pin: Pin) {
  claim @all == (old @all).filter(other => are_apart(other, pin)) + [pin]

  @all.retain(other => are_apart(other, pin))
  @all.push(pin)
}

pub fn Pins.pull(edit self, pin: Pin) {
  claim @all == (old @all).filter(other => other != pin)

  @all.retain(other => other != pin)
}

test "a pin replaces those in either of its features, and leaves the rest" {
  var pins = Pins()
  for id in 0..3 { pins.push(Pin { above: id, below: id }) }
  pins.push(Pin { above: 0, below: 2 })
  expect pins.all == [Pin { above: 1, below: 1 }, Pin { above: 0, below: 2 }]
  pins.pull(Pin { above: 1, below: 1 })
  expect pins.all == [Pin { above: 0, below: 2 }]
}

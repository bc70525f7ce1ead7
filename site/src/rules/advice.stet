// Decides what the notebook advises about the top sheet. Its sentence and its button both follow.
import ./agreement { Percent }
import ./fit { standing_of }
import ./overlay { Overlay }
import ./plan { FeatureId, Kind }
import ./pose { rounding_noise }
import ./stack { Layer }

pub type Advice =
  | finish_pin(Kind)
  | no_such_feature(Kind)
  | lined_up
  | close
  | wrong_way_round
  | make_first_pin
  | make_second_pin
  | walls_agree
  | walls_partly_agree
  | walls_disagree
  | try_each_pin(flagged_number: Int)
  | pull_flagged_pin(flagged_number: Int)
  | go_on

// These are all that the advice goes by. `picked` is the ring that's chosen, if any is.
pub data Situation { layer: Layer, agreement: Percent, is_close: Bool, picked: FeatureId? }

// The first advice that applies is the one that's given.
pub fn advise(overlay: Overlay, situation: Situation) -> Advice {
  Situation { layer, agreement, is_close, picked } = situation
  if picked is some(id) {
    kind = overlay.top.plan.features[id].kind
    has_namesake = overlay.beneath.plan.features.any(feature => feature.kind == kind)
    return if has_namesake { :finish_pin(kind) } else { :no_such_feature(kind) }
  }

  if is_close {
    return if agreement == 100 { :lined_up } else { :close }
  }

  walls_match = agreement >= 80
  match standing_of(layer.fit) {
    :loose | :hinged if walls_match and is_turned_round(layer) => :wrong_way_round
    :loose => :make_first_pin
    :hinged => :make_second_pin
    :untested if walls_match => :walls_agree
    :untested if agreement >= 50 => :walls_partly_agree
    :untested => :walls_disagree
    :strained if layer.pins.size <= 4 => :try_each_pin(flagged_number(layer))
    :strained => :pull_flagged_pin(flagged_number(layer))
    :settled => :go_on
  }
}

fn is_turned_round(layer: Layer) -> Bool {
  layer.ground_to_beneath.degrees.abs() > 90.0 + rounding_noise
}

fn flagged_number(layer: Layer) -> Int {
  layer.pins.first_where(fitted => fitted.is_flagged)?.number
    else panic("a sheet with pins has a flag")
}

// The ring that's chosen, which is the top sheet's half of a pin that's waiting for its other half.
import ../rules/plan { FeatureId }

pub var picked: FeatureId? = none

pub fn pick(feature: FeatureId?) { @picked = feature }

// Proposes each century's wells, chimneys and trees: some that survive, and some that only seem to.
import random { Rng }
import ../rules/ground { Cell, cell_size, columns, grid, rows, square }
import ../rules/plan { Era, Feature, Kind, Plan, feature_count }
import ../rules/rect { Spot }

// Features keep this far apart, so that a finger can tell them from each other.
const elbow_room = 400.0

// Of the later plan's features, some are `kept`, and some are `moved` a few meters. A twin is a
// second feature of a kind that's kept. The rest are of kinds that the later plan doesn't have.
data Recipe { kept: Int, moved: Int, twins: Int }

// The older the sheet, the harder it is.
table recipe(era: Era) -> Recipe {
  :today     => Recipe { kept: 0, moved: 0, twins: 0 }
  :edwardian => Recipe { kept: 4, moved: 1, twins: 0 }
  :regency   => Recipe { kept: 4, moved: 1, twins: 1 }
  :georgian  => Recipe { kept: 4, moved: 2, twins: 1 }
  :jacobean  => Recipe { kept: 3, moved: 2, twins: 1 }
}

// Returns none if it runs out of places to put things.
pub fn propose(
  edit rng: Rng,
  era: Era,
  plan: Plan,
  later: [Feature],
  shaft: Cell,
) -> List<Feature>? {
  Recipe { kept, moved, twins } = recipe(era)
  var site = Site { plan, shaft, later }
  chosen = rng.sample(later, kept + moved)
  for feature in chosen[..kept] {
    if not site.has_room_for(feature) { return none }
    site.features.push(feature)
  }

  for feature in chosen[kept..] {
    site.add(edit rng, feature.kind, spot => 280.0 <= spot.distance(feature.spot) <= 650.0)
  }

  for feature in chosen[..twins] { site.add(edit rng, feature.kind, _ => true) }
  for kind in new_kinds(edit rng, later, feature_count - kept - moved - twins) {
    site.add(edit rng, kind, _ => true)
  }

  if site.features.size < feature_count { return none }

  // The order mustn't give away which ones were kept.
  rng.shuffle(edit site.features)
  site.features.sorted_by(feature => Int(feature.kind))
}

// Kinds that the later plan lacks. No house goes without a chimney or a well if it can be helped.
fn new_kinds(edit rng: Rng, later: [Feature], count: Int) -> List<Kind> {
  var kinds = Kind.all.filter(kind => not later.any(feature => feature.kind == kind))
  rng.shuffle(edit kinds)
  kinds.sorted_by(kind => kind is not :chimney | :well)[..count]
}

data Site { plan: Plan, shaft: Cell, later: List<Feature>, features: List<Feature> = [] }

// Adds a feature that the later plan lacks, at a free spot that `suits`, if there is one.
fn Site.add(edit self, edit rng: Rng, kind: Kind, suits: fn(Spot) -> Bool) {
  options = spots.filter(suits).map(spot => Feature { kind, spot })
  free = options.filter(option => @has_room_for(option) and not @later.has(option))
  if rng.choice(free) is some(feature) { @features.push(feature) }
}

fn Site.has_room_for(self, feature: Feature) -> Bool {
  spot = feature.spot
  is_at_home = if feature.kind.is_indoors() {
    @plan.rooms.any(room => room.grown(-70).has(spot)) and not square(@shaft).has(spot)
  } else {
    not grid.has(spot)
  }

  is_at_home and @features.all(other => other.spot.distance(spot) >= elbow_room)
}

// Things stand at the corners of cells, where no wall runs, or in a ring round the garden.
const spots: List<Spot> = stations(rows).flat_map(y => stations(columns).map(x => Spot { x, y }))

fn stations(cells: Int) -> List<Int> {
  [-230] + List.filled_by(cells + 1, i => i * cell_size) + [cells * cell_size + 230]
}

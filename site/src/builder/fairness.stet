// Least squares can blame a true pin for a false one's pull, and a false pin can fit by luck. The
// builder throws away features that would play those tricks on someone who reasons well.
import ../rules/fit { Fit, Link }
import ../rules/plan { Feature }
import ../rules/pose { Pose }

// This is twice what counts as snug, so that surveyors' slips can't hide it.
const plain_error_mm = 300

// The fit's limits on scale are measured from the paper, so it's tried at about a paper's size.
const paper_scale = 0.68

pub fn is_fair(older: [Feature], later: [Feature]) -> Bool {
  links = look_alikes(older, later)
  no_false_triple_fits(links) and flag_finds_a_lone_false_pin(links)
}

fn look_alikes(older: [Feature], later: [Feature]) -> List<Link> {
  older.flat_map(feature => {
    alike = later.filter(other => other.kind == feature.kind)
    alike.map(other => Link { from: feature.spot.point() * paper_scale, to: other.spot.point() })
  })
}

fn is_true(link: Link) -> Bool { link.from == link.to * paper_scale }

fn no_false_triple_fits(links: [Link]) -> Bool {
  triples(links).all(three => {
    three.all(is_true) or Fit(three, Pose {}).errors_mm.any(error => error > plain_error_mm)
  })
}

// Three true pins are too few to be sure of outvoting a false one, so this asks it only of four.
fn flag_finds_a_lone_false_pin(links: [Link]) -> Bool {
  sound = links.filter(is_true)
  if sound.size < 4 { return true }
  links.filter(link => not is_true(link)).all(wrong => {
    errors = Fit([wrong] + copy sound, Pose {}).errors_mm
    errors[1..].all(error => error + plain_error_mm < errors[0])
  })
}

fn triples<T: Copy>(items: [T]) -> List<List<T>> {
  var found = List<List<T>>()
  for c in 0..items.size {
    for b in 0..c {
      for a in 0..b { found.push([items[a], items[b], items[c]]) }
    }
  }

  found
}

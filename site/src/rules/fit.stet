// Fits a sheet to its pins by least squares, and finds the pin that agrees least.
import ./pose { Point, Pose, origin }

// Wrong pins can ask for a sheet the size of a dot. It stops at these, and the pins take the
// strain.
pub const smallest_scale = 0.5
pub const largest_scale = 2.5

// `clamp` would let a NaN through.
pub fn limited_scale(scale: F64) -> F64 {
  scale.max_ignoring_nan(smallest_scale).min_ignoring_nan(largest_scale)
}

// A pin as the fit sees it: a point of the sheet, and where that point ought to land.
pub data Link { from: Point, to: Point }

// Errors are whole millimeters, so that rounding noise can't move the flag between equal pins.
// The noise is taken off first, since equal errors can fall on exactly half a millimeter.
pub fn Link.error_mm(self, pose: Pose) -> Int {
  ((pose.apply(@from) - @to).length() * 10.0).round_to(6).round().to_int_clamped(0)
}

pub type Fit {
  pub readonly pose: Pose,
  pub readonly errors_mm: List<Int>,
  pub readonly flagged: Int?,
}
  // If there's any pin then one is flagged, and no pin has a larger error than that one.
  claim (@flagged is none) == @errors_mm.is_empty()
  claim if @flagged is some(worst) {
    0 <= worst < @errors_mm.size and every error in @errors_mm { error <= @errors_mm[worst] }
  }
  // A tie flags the newest pin, which is the last.
  claim if @flagged is some(worst) {
    every newer in worst + 1..@errors_mm.size { @errors_mm[newer] < @errors_mm[worst] }
  }

// With no pins the sheet stays in its `resting` pose. One pin only slides it, and two or more
// decide its turn and scale as well.
pub fn Fit.new(links: [Link], resting: Pose) -> Fit {
  claim result.errors_mm.size == links.size
  claim every i in 0..links.size { result.errors_mm[i] == links[i].error_mm(result.pose) }
  claim if links.size >= 2 { 0.5 <= result.pose.scale <= 2.5 }
  claim if links.size == 1 {
    identical(result.pose, Pose { ..resting, shift: result.pose.shift })
  }

  claim if links.is_empty() { identical(result.pose, resting) }

  pose = match links {
    [] => resting
    [only] => resting.putting(only.from, only.to)
    else => least_squares(links)
  }

  errors_mm = links.map(link => link.error_mm(pose))
  Fit { pose, errors_mm, flagged: last_largest(errors_mm) }
}

// The best pose puts the middle of the pins on the middle of their targets. About those middles,
// the summed dot and cross products are the cosine and sine of the best turn, times a length that
// gives the best scale.
fn least_squares(links: [Link]) -> Pose {
  from_middle = middle(links.map(link => link.from))
  to_middle = middle(links.map(link => link.to))
  var along = 0.0, across = 0.0, spread = 0.0
  for link in links {
    (from, to) = (link.from - from_middle, link.to - to_middle)
    along += from.dot(to)
    across += from.cross(to)
    spread += from.length_squared()
  }

  scale = if spread > 0.0 { along.hypot(across) / spread } else { 1.0 }
  turned = Pose { degrees: across.atan2(along).to_degrees(), scale: limited_scale(scale) }

  turned.putting(from_middle, to_middle)
}

fn middle(points: [Point]) -> Point {
  var total = origin
  for at in points { total += at }
  total / F64(points.size)
}

// A tie goes to the last, which is the newest pin.
fn last_largest(errors: [Int]) -> Int? {
  if errors.is_empty() { return none }
  var worst = 0
  for i, error in errors {
    if error >= errors[worst] { worst = i }
  }

  worst
}

pub type Strain = snug | doubtful | strained

// No surveyor is exact, so even a true pin is a few centimeters out.
pub table strain_of(error_mm: Int) -> Strain {
  ..=150     => :snug
  151..=1000 => :doubtful
  else       => :strained
}

// Two pins can nearly always be satisfied, so it takes a third to show that they're right.
pub fn Fit.is_settled(self) -> Bool {
  claim result == (@errors_mm.size >= 3 and every error in @errors_mm { error <= 150 })

  @errors_mm.size >= 3 and @errors_mm.all(error => strain_of(error) == :snug)
}

pub type Standing = loose | hinged | untested | strained | settled

pub fn standing_of(fit: Fit) -> Standing {
  claim (result == :settled) == fit.is_settled()

  // A pin that's more than 15 cm out is never passed over, however few pins there are.
  claim (result == :strained) == any error in fit.errors_mm { error > 150 }

  if fit.is_settled() { return :settled }
  if fit.errors_mm.any(error => strain_of(error) != :snug) { return :strained }
  match fit.errors_mm.size {
    0 => :loose
    1 => :hinged
    else => :untested
  }
}

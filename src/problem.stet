// Why a panel can't be tested as it was described.

// The part of the description that's at fault.
pub table Part | title: Str          | is_listed: Bool {
  outline      | "the outline"       | false
  spacing      | "the spacing"       | false
  hole         | "hole"              | true
  glass        | "the glass"         | false
  flaw         | "flaw"              | true
  zone         | "stress zone"       | true
  grip         | "grip"              | true
  stage        | "stage"             | true
  limits       | "the set of limits" | false
  fine_flaw    | "fine flaw"         | true
  finish       | "finish"            | true
}

pub table Fault    | phrase: Str {
  out_of_range     | "has a number that's out of range"
  too_few_corners  | "has fewer than three corners"
  too_many_points  | "needs more lattice points than max_points allows"
  misses_lattice   | "misses the lattice: it's off the glass, or too small for the spacing"
  overlaps         | "holds a point in a direction that an earlier grip already does"
  wrong_pose_count | "doesn't have one pose for each grip"
  needs_toughness  | "needs the glass to have a toughness"
  misses_edge      | "misses the glass's edge"
  too_many_flaws   | "brings the expected number of flaws beyond max_points"
  draws_bad_depth  | "draws a flaw whose depth is zero or beyond the spacing"
}

// `index` counts from 0 in the part's list, and is 0 for a part that isn't in a list.
pub data Problem { part: Part, index: Size = 0, fault: Fault }

Problem is Shown {
  fn text(self) -> Text {
    number = if @part.is_listed { " {@index}" } else { "" }
    "{@part.title}{number} {@fault.phrase}"
  }
}

pub fn check_number(is_in_range: Bool, part: Part, index: Size = 0) fails Problem {
  if not is_in_range { fail Problem { part, index, fault: :out_of_range } }
}

pub fn is_positive(number: F64) -> Bool { number > 0.0 and number.is_finite() }

pub fn is_zero_or_more(number: F64) -> Bool { number >= 0.0 and number.is_finite() }

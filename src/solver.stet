// Relaxes the lattice, by conjugate gradients with the factor as their preconditioner.

import math
import ./bonds { Bond, forces_of }
import ./dissection { dissect }
import ./factor { Factor, Spring, tether }
import ./lattice { Link, Site }
import ./springs { Elasticity }

// What stays the same while bonds break. The held movements change once, as the grips close.
pub data Setting {
  elasticity: Elasticity,
  // For each movement, whether a grip sets it.
  is_held: List<Bool>,
  // The largest net force that a free point of a settled lattice can have.
  tolerance: F64,
  max_iterations: Int,
}

// What it means to balance: each net force and each turning moment that no grip takes is within the
// tolerance, either way, and nothing has overflowed. Keep this apart from `is_balanced`, which it
// checks.
pub spec fn Setting.balances(self, forces: [F64]) -> Bool {
  forces.size == @is_held.size and every place, force in forces {
    force.is_finite() and if not @is_held[place] { -@tolerance <= force <= @tolerance }
  }
}

pub fn Setting.is_balanced(self, forces: [F64]) -> Bool {
  require forces.size == @is_held.size
  claim result == @balances(forces)

  every place, force in forces {
    force.is_finite() and (@is_held[place] or force.abs() <= @tolerance)
  }
}

// Whether all that the grips hold is in the same place in both.
pub spec fn Setting.keeps_held(self, before: [F64], after: [F64]) -> Bool {
  after.size == before.size == @is_held.size and every place, is_held in @is_held {
    if is_held { identical(after[place], before[place]) }
  }
}

// Rounding alone can leave net forces of up to about a quarter of this, times the largest movement.
const rounding: F64 = 16.0 * F64.epsilon()

pub type Outcome = settled | within_rounding | out_of_iterations

// How far an attempt to relax got.
pub data Attempt { movements: List<F64>, outcome: Outcome }

// Whether it kept the held points where `start` has them, and has settled if it says so.
pub spec fn Attempt.is_honest(self, setting: Setting, bonds: [Bond], start: [F64]) -> Bool {
  setting.keeps_held(start, @movements)
    and if @outcome == :settled {
      setting.balances(forces_of(bonds, setting.elasticity, @movements))
    }
}

// The factor is none until it's first needed, and after rounding has spoiled it.
pub type Solver {
  groups: List<List<Size>>,
  factor: Factor? = none,
  // Whether springs have been taken out of the factor since it was made.
  is_worn: Bool = false,
}

pub fn Solver.new(sites: [Site]) -> Solver { Solver { groups: dissect(sites) } }

// Call this when the setting changes.
pub fn Solver.reset(edit self) { @factor = none }

// Call this when a bond breaks.
pub fn Solver.remove(edit self, setting: Setting, link: Link) {
  @is_worn = true
  for spring in setting.springs_of(link) {
    if edit @factor is some(factor) and not factor.remove(spring) { @factor = none }
  }
}

// Returns the movements at which the lattice settles, or none if it doesn't in `max_iterations`.
// Held points stay where `start` has them.
pub fn Solver.relax(edit self, setting: Setting, bonds: [Bond], start: [F64]) -> List<F64>? {
  claim if result is some(movements) {
    setting.keeps_held(start, movements)
      and setting.balances(forces_of(bonds, setting.elasticity, movements))
  }

  attempt = @attempt(setting, bonds, start, stops_at_rounding: false)
  if attempt.outcome is :settled { attempt.movements } else { none }
}

// Like `relax`, but it only uses the factor that it has. A new one would round later answers
// differently.
pub fn Solver.touch_up(self, setting: Setting, bonds: [Bond], start: [F64]) -> List<F64>? {
  claim if result is some(movements) {
    setting.keeps_held(start, movements)
      and setting.balances(forces_of(bonds, setting.elasticity, movements))
  }

  attempt = descend(try @factor, setting, bonds, start, stops_at_rounding: false)
  if attempt.outcome is :settled { attempt.movements } else { none }
}

// Like `relax`, but it returns what it has even if that hasn't settled, and spends no iterations on
// forces that may be only rounding.
pub fn Solver.estimate(edit self, setting: Setting, bonds: [Bond], start: [F64]) -> Attempt {
  claim result.is_honest(setting, bonds, start)

  @attempt(setting, bonds, start, stops_at_rounding: true)
}

fn Solver.attempt(
  edit self,
  setting: Setting,
  bonds: [Bond],
  start: [F64],
  stops_at_rounding: Bool,
) -> Attempt {
  // A worn factor has gathered rounding errors, so a new one may do better.
  if @factor is some(factor) {
    attempt = descend(factor, setting, bonds, start, stops_at_rounding)
    if attempt.outcome is not :out_of_iterations or not @is_worn { return attempt }
  }

  @factor = none
  var all_springs = List<Spring>()
  for bond in bonds {
    if bond.state is :intact { all_springs.extend(setting.springs_of(bond.link)) }
  }

  factor = Factor(@groups, all_springs)
  attempt = descend(factor, setting, bonds, start, stops_at_rounding)
  (@factor, @is_worn) = (factor, false)
  attempt
}

fn Setting.springs_of(self, link: Link) -> List<Spring> {
  var weights = springs.weights_of(link.direction)
  for k, place in springs.places_of(link) {
    if not @is_held[place] { continue }
    for spring in 0..3 { weights[spring][k] = 0.0 }
  }

  stiffnesses = @elasticity.stiffnesses()
  List.filled_by(3, spring => Spring {
    link,
    weights: weights[spring],
    stiffness: stiffnesses[spring],
  })
}

fn descend(
  factor: Factor,
  setting: Setting,
  bonds: [Bond],
  start: [F64],
  stops_at_rounding: Bool,
) -> Attempt {
  require start.size == setting.is_held.size

  var movements = copy start
  var direction = List.filled(start.size, 0.0)
  var last_descent = F64.infinity()
  var iterations = 0
  loop {
    // The forces are worked out afresh each time, so rounding can't make the lattice only seem
    // settled.
    var forces = forces_of(bonds, setting.elasticity, movements)
    if setting.is_balanced(forces) { return Attempt { movements, outcome: :settled } }
    for place, is_held in setting.is_held {
      if is_held { forces[place] = 0.0 }
    }

    if stops_at_rounding and largest(forces) <= rounding * largest(movements) {
      return Attempt { movements, outcome: :within_rounding }
    }

    if iterations >= setting.max_iterations {
      return Attempt { movements, outcome: :out_of_iterations }
    }

    iterations += 1

    guess = factor.solve(forces)
    descent = math.dot(forces, guess)
    carry = descent / last_descent
    for place, part in guess { direction[place] = part + carry * direction[place] }
    last_descent = descent

    var distance =
      math.dot(forces, direction) / stiffness_along(direction, bonds, setting.elasticity)

    // Only the tether resists a piece that's free to slide, so it magnifies the rounding in the net
    // force on it. Where that could be all of the descent, a step that follows it would overshoot
    // without bound. The factor's own answer never does.
    if not distance.is_near(1.0, 1e-3)
        and descent <= (rounding * largest(movements)).powi(2) / tether {
      (direction, distance, last_descent) = (guess, 1.0, F64.infinity())
    }

    for place, part in direction {
      if not setting.is_held[place] { movements[place] += distance * part }
    }
  }
}

fn largest(values: [F64]) -> F64 {
  var size = 0.0
  for value in values { size = max(size, value.abs()) }
  size
}

fn stiffness_along(direction: [F64], bonds: [Bond], elasticity: Elasticity) -> F64 {
  stiffnesses = elasticity.stiffnesses()
  var total = 0.0
  for bond in bonds {
    if bond.state is not :intact { continue }
    strain = springs.strain_of(bond.link, direction)
    for spring in 0..3 {
      total += stiffnesses[spring] * strain[spring] * strain[spring]
    }
  }

  total
}

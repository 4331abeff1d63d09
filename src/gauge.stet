// Finds the bond that best shows the tension along the edge at a place, and its share of that.
//
// The lattice's edge is stepped, so an outer bond's stress can be half or double what its direction
// suggests. Deeper bonds are steadier, but miss what happens right at the edge. So this measures
// it, by pulling a patch of the lattice along the edge and letting that relax.

import ./bonds { Bond }
import ./edge { Stretch }
import ./geometry { Point }
import ./lattice { Direction, Lattice, Link, edge_clearance }
import ./solver { Setting, Solver }
import ./springs { Elasticity, Stress, freedoms }

// Under a unit tension along the edge, a flaw in the bond feels `share`, and the bond has `stress`,
// which counts shear too.
pub data Gauge { bond: Size, share: F64, stress: F64 }

// These three are in spacings. Places on one section of a line share a patch.
const reach = 2.0
const section_length = 4.0
const patch_radius = 10.0

// A bond that bears less than this lies across the edge or dangles from it, and other stresses
// would decide when it broke.
const least_share = 0.25

pub type Gauges { poissons_ratio: F64, of_section: Map<List<u64>, List<Gauge>> = Map() }

pub fn Gauges.new(poissons_ratio: F64) -> Gauges { Gauges { poissons_ratio } }

// Returns none if no bond is in reach. Every call has to pass the same lattice.
pub fn Gauges.find(
  edit self,
  lattice: Lattice,
  bonds: [Bond],
  stretch: Stretch,
  place: Point,
) -> Gauge? {
  claim if result is some(gauge) {
    gauge.bond < bonds.size
      and bonds[gauge.bond].state == :intact
      and lattice.distance(bonds[gauge.bond].link, place) <= 2.0
  }

  length = section_length * lattice.spacing
  center = (stretch.position_of(place) / length).round() * length
  section = [stretch.along.x, stretch.along.y, stretch.offset, center].map(part => part.bits())
  elasticity = Elasticity { youngs_modulus: 1.0, poissons_ratio: @poissons_ratio }
  var best: Gauge? = none, best_merit = 0.0
  for gauge in @of_section.get_or_insert_by(
    section,
    () => measure(lattice, elasticity, stretch, stretch.at(center)),
  ) {
    distance = lattice.distance(bonds[gauge.bond].link, place)
    merit = gauge.stress / (1.0 + distance)
    if bonds[gauge.bond].state is :intact and distance <= reach and merit > best_merit {
      (best, best_merit) = (gauge, merit)
    }
  }

  best
}

// Returns the bonds that could serve the section around `center`. The patch has no flaws, since
// what a cut does to the tension is real, and mustn't be allowed for.
fn measure(
  lattice: Lattice,
  elasticity: Elasticity,
  stretch: Stretch,
  center: Point,
) -> List<Gauge> {
  // A bond matters only if one of its ends is free, and its middle is half a spacing from each.
  members = lattice.links_within(patch_radius + 0.5, center).filter(
    member => stretch.depth_of(lattice.middle(lattice.links[member])) > -0.5 * lattice.spacing
  )
  patch = patch_of(lattice, members)
  Point { x, y } = stretch.along
  tension = Stress { xx: x * x, yy: y * y, xy: x * y }
  bonds = patch.links.map(link => Bond {
    link,
    strength: F64.infinity(),
    shut_strength: F64.infinity(),
    tip_strength: F64.infinity(),
    built_in: elasticity.strain_under(tension, link.direction),
    state: :intact,
  })

  is_held = held_movements(patch, stretch, center)
  var solver = Solver(patch.sites)
  setting = Setting { elasticity, is_held, tolerance: 1e-6, max_iterations: 50 }
  movements = solver.relax(setting, bonds, List.filled(is_held.size, 0.0))
    else panic("a small patch under a strain of 1 always settles")

  var gauges = List<Gauge>()
  for index, bond in bonds {
    share = elasticity.tension(bond.strain(movements))
    if share >= least_share
        and stretch.depth_of(patch.middle(bond.link)) > 0.0
        and patch.distance(bond.link, center) <= reach + section_length / 2.0 {
      gauges.push(Gauge { bond: members[index], share, stress: bond.stress(elasticity, movements) })
    }
  }

  gauges
}

fn patch_of(lattice: Lattice, members: [Size]) -> Lattice {
  links = members.map(member => lattice.links[member])
  var points = (links.map(link => link.from) + links.map(link => link.to)).sorted()
  points.dedup()
  Lattice {
    spacing: lattice.spacing,
    origin: lattice.origin,
    sites: points.map(point => lattice.sites[point]),
    links: links.map(link => Link {
      ..link,
      from: points.partition_point(point => point < link.from),
      to: points.partition_point(point => point < link.to),
    }),
  }
}

// The patch's rim is held. So is any point with fewer bonds than a straight edge would leave it, or
// the stress that a corner or a hole really gathers would be taken for the lattice's own.
fn held_movements(patch: Lattice, stretch: Stretch, center: Point) -> List<Bool> {
  var bond_counts = List.filled(patch.sites.size, 0)
  for link in patch.links {
    bond_counts[link.from] += 1
    bond_counts[link.to] += 1
  }

  rises = Direction.all.map(direction => stretch.along.cross(direction.unit()))
  var is_held = List<Bool>()
  for point, bond_count in bond_counts {
    position = patch.position(point)
    depth = stretch.depth_of(position) / patch.spacing
    neighbors = rises.count(rise => depth + rise > edge_clearance)
      + rises.count(rise => depth - rise > edge_clearance)
    is_rim = position.distance_to(center) >= patch_radius * patch.spacing
    is_held.grow_by(freedoms, is_rim or depth <= 0.0 or bond_count < neighbors)
  }

  is_held
}

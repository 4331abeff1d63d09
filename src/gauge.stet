// Finds the bond that best shows the tension along the edge at a place, and its share of that.
//
// The lattice's edge is stepped, so an outer bond's stress can be half or double what its direction
// suggests. Deeper bonds are steadier, but miss what happens right at the edge. So this measures
// it, by pulling a patch of the lattice along the edge and letting that relax.
//
// A flaw gets its bond in four steps.
// 1. The flaw lies on a `Stretch`, which is a straight part of the `Edge` as it was drawn
//    (edge.stet). A curve is drawn as many short ones.
// 2. Its place there is in a `Section`, a few spacings of edge whose flaws share one patch
//    (section.stet). That's straight, or it's an `Arc` of a curve. To tell which, each polygon has
//    a `Contour`, whose `Side`s run between the corners that really turn (contour.stet).
// 3. The section has a `Profile`, which is the smooth shape of the edge around it (profile.stet).
//    That's a line, or a row of `Station`s that each have a curve's direction and curvature.
// 4. The patch is put under the profile's stress, and each bond that bears enough of it is a
//    `Gauge`. The flaw takes the best one that's near it.

import ./bonds { Bond }
import ./edge { Edge, Stretch }
import ./geometry { Point }
import ./lattice { Direction, Lattice, Link, Site, edge_clearance }
import ./profile { Profile }
import ./section { Section, Sections, spacings_per_section }
import ./solver { Setting, Solver }
import ./springs { Elasticity, freedoms }

// Under a unit tension along the edge, a flaw in the bond feels `share`, and the bond has `stress`,
// which counts shear too.
pub data Gauge { bond: Size, share: F64, stress: F64 }

// These three are in spacings.
const reach = 2.0
const patch_radius = 10.0
const profile_reach = 14  // Far enough along a curve to leave the patch.

// A bond that bears less than this lies across the edge or dangles from it, and other stresses
// would decide when it broke.
const least_share = 0.25

pub type Gauges {
  sections: Sections,
  elasticity: Elasticity,
  measured: Map<Section, List<Gauge>?> = Map(),
}

pub fn Gauges.new(edge: Edge, spacing: F64, poissons_ratio: F64) -> Gauges {
  Gauges {
    sections: Sections(edge, spacing),
    elasticity: Elasticity { youngs_modulus: 1.0, poissons_ratio },
  }
}

// Returns none if no bond is in reach. Every call has to pass the same lattice.
pub fn Gauges.find(
  edit self,
  lattice: Lattice,
  bonds: [Bond],
  stretch: Stretch,
  place: Point,
) -> Gauge? {
  claim if result is some(gauge) {
    gauge.bond < bonds.size
      and bonds[gauge.bond].state == :intact
      and lattice.distance(bonds[gauge.bond].link, place) <= 2.0
  }

  var best: Gauge? = none, best_merit = 0.0
  for gauge in @around(lattice, stretch, place) {
    distance = lattice.distance(bonds[gauge.bond].link, place)
    merit = gauge.stress / (1.0 + distance)
    if bonds[gauge.bond].state is :intact and distance <= reach and merit > best_merit {
      (best, best_merit) = (gauge, merit)
    }
  }

  best
}

// A curve that's too tight to follow is measured as if each of its sides were straight.
fn Gauges.around(edit self, lattice: Lattice, stretch: Stretch, place: Point) -> List<Gauge> {
  if @sections.curved_at(stretch, place) is some(section)
      and @of_section(lattice, section) is some(gauges) {
    return gauges
  }

  @of_section(lattice, @sections.straight_at(stretch, place))
    else panic("a straight section has a profile")
}

// Returns none if the section has no profile. Each is only measured once.
fn Gauges.of_section(edit self, lattice: Lattice, section: Section) -> List<Gauge>? {
  @measured.get_or_insert_by(section, () => {
    (profile, center) = try @sections.profile_of(section, profile_reach)
    measure(lattice, @elasticity, profile, center)
  })
}

// Returns the bonds that could serve the section around `center`. The patch has no flaws, since
// what a cut does to the tension is real, and mustn't be allowed for.
fn measure(
  lattice: Lattice,
  elasticity: Elasticity,
  profile: Profile,
  center: Point,
) -> List<Gauge> {
  // A bond matters only if one of its ends is free, and its middle is half a spacing from each.
  members = lattice.links_within(patch_radius + 0.5, center).filter(
    member => profile.depth_of(lattice.middle(lattice.links[member])) > -0.5 * lattice.spacing
  )
  patch = patch_of(lattice, members)
  bonds = patch.links.map(link => Bond {
    ..Bond(link, F64.infinity(), F64.infinity()),
    built_in: elasticity.strain_under(profile.stress_at(patch.middle(link)), link.direction),
  })

  is_held = held_movements(patch, profile, center)
  var solver = Solver(patch.sites)
  setting = Setting { elasticity, is_held, tolerance: 1e-6, max_iterations: 50 }
  movements = solver.relax(setting, bonds, List.filled(is_held.size, 0.0))
    else panic("a small patch under a strain of 1 always settles")

  var gauges = List<Gauge>()
  for index, bond in bonds {
    share = elasticity.tension(bond.strain(movements))
    if share >= least_share
        and patch.distance(bond.link, center) <= reach + spacings_per_section / 2.0
        and profile.depth_of(patch.middle(bond.link)) > -profile.slack() * patch.spacing {
      gauges.push(Gauge { bond: members[index], share, stress: bond.stress(elasticity, movements) })
    }
  }

  gauges
}

fn patch_of(lattice: Lattice, members: [Size]) -> Lattice {
  links = members.map(member => lattice.links[member])
  var points = (links.map(link => link.from) + links.map(link => link.to)).sorted()
  points.dedup()
  Lattice {
    spacing: lattice.spacing,
    origin: lattice.origin,
    sites: points.map(point => lattice.sites[point]),
    links: links.map(link => Link {
      ..link,
      from: points.partition_point(point => point < link.from),
      to: points.partition_point(point => point < link.to),
    }),
  }
}

// The patch's rim is held. So is any point with fewer bonds than the profile would leave it, or
// the stress that a corner or a hole really gathers would be taken for the lattice's own.
fn held_movements(patch: Lattice, profile: Profile, center: Point) -> List<Bool> {
  var bond_counts = List.filled(patch.sites.size, 0)
  for link in patch.links {
    bond_counts[link.from] += 1
    bond_counts[link.to] += 1
  }

  var is_held = List<Bool>()
  for point, bond_count in bond_counts {
    position = patch.position(point)
    is_free = position.distance_to(center) < patch_radius * patch.spacing
      and not profile.has_in_core(position)
      and profile.depth_of(position) > -profile.slack() * patch.spacing
      and (bond_count == 6 or bond_count >= neighbors_in_glass(patch, profile, patch.sites[point]))
    is_held.grow_by(freedoms, not is_free)
  }

  is_held
}

// Counts the places around a site that are surely on the glass's side of the profile.
fn neighbors_in_glass(patch: Lattice, profile: Profile, site: Site) -> Int {
  [1, -1].sum(way => Direction.all.count(direction => {
    place =
      patch.place(F64(site.column + way * direction.columns), F64(site.row + way * direction.rows))
    profile.depth_of(place) > (edge_clearance + profile.slack()) * patch.spacing
  }))
}

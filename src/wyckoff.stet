// Works out a group's Wyckoff orbits.
import server/store
import ./exact { Motion }
import ./group { Group }
import ./lattice
import ./locus { FineLattice, Locus }
import ./operation { GeneratorSet, Operation }
import ./point_group

part proofs/wyckoff

// `operations` are positions in the group's list. Each fixes the orbit's representative, once the
// right lattice vector is added to it.
pub data SiteSymmetry { symbol: Text, operations: List<u8> }

// `coordinates` begins with the representative. As in the International Tables, it leaves out the
// copies that centering adds, which `multiplicity` counts.
pub data Orbit { multiplicity: u32, site: SiteSymmetry, coordinates: List<Locus> }
  where not coordinates.is_empty()

pub fn Orbit.representative(self) -> Locus { @coordinates[0] }

// It begins with the general position, and no orbit comes twice.
type Table = List<Orbit>
  where it.first()?.representative() == locus.whole_space,
    Set.of(it.map(Orbit.representative)).size == it.size

// Only `solve` builds one. The rule is proved there, and checked when it's read from the disk.
pub type SpaceGroup { pub readonly group: Group, pub readonly orbits: List<Orbit> }
  where orbits.all(orbit => Int(orbit.multiplicity) * orbit.site.operations.size == group.order())

pub SpaceGroup is store.Row

// Closes a set and finds its orbits, with the general position first. Fails with a Rejection.
pub fn solve(set: GeneratorSet) -> SpaceGroup {
  claim if succeeds {
    every orbit in result.orbits {
      is_orbit(orbit, result.group, locus.fine_lattice(result.group.centering))
    }
  }

  // No orbit is missing.
  claim if succeeds {
    is_complete(
      result.orbits.map(orbit => orbit.coordinates[0]),
      result.group,
      locus.fine_lattice(result.group.centering),
    )
  }

  closed = group.close(set)
  fine = locus.fine_lattice(closed.centering)
  places = representatives(closed, fine)
  var orbits = places.map(first => orbit_of(first, closed, fine))
  prove every at, place in places { orbits[at].coordinates[0] == place }
  orbits.sort_by(orbit => (-Int(orbit.multiplicity), awkwardness(orbit.representative())))
  prove every place in places {
    any orbit in orbits { orbit.coordinates[0] == place }
  }

  prove every orbit in orbits { places.has(orbit.coordinates[0]) }
  proof order_makes_no_difference(places, orbits.map(orbit => orbit.coordinates[0]), closed, fine)
  checked: Table = orbits
  SpaceGroup { group: closed, orbits: checked }
}

// A site with more symmetry than its surroundings is the part of them that one more operation
// fixes. So cutting down from the whole space, one operation at a time, reaches every orbit.
fn representatives(closed: Group, fine: FineLattice) -> List<Locus> {
  claim every place in result { fine.is_reduced(place.origin) }
  claim is_complete(result, closed, fine)

  var search = Search { found: [], seen: Set() }, done = 0
  search.add(locus.whole_space, closed, fine)
  while done < search.found.size {
    invariant 0 <= done <= search.found.size,
      search.found.first() == locus.whole_space,
      search.is_valid(closed, fine)
    invariant every i in 0..done {
      every op in closed.operations { has_parts(search.seen, search.found[i], op, fine) }
    }

    for at, op in closed.operations {
      invariant every i in 0..done {
        every other in closed.operations { has_parts(search.seen, search.found[i], other, fine) }
      }

      invariant every other in closed.operations[..at] {
        has_parts(search.seen, search.found[done], other, fine)
      }

      search.add_parts(search.found[done], op, closed, fine)
    }

    done += 1
  }

  prove every image: Locus {
    if search.seen.has(image) { is_listed(image, search.found, closed, fine) }
  }

  prove every place in search.found {
    every op in closed.operations { has_parts(search.seen, place, op, fine) }
  }

  search.found
}

// A representative of each orbit so far, and all of their images.
type Search { found: List<Locus>, seen: Set<Locus> }

fn Search.add_parts(edit self, place: Locus, op: Operation, closed: Group, fine: FineLattice) {
  proved require @is_valid(closed, fine)
  claim @is_valid(closed, fine), @follows(old self), has_parts(@seen, place, op, fine)

  parts = place.fixed_by(op, fine)
  for part in parts {
    normal = part.normalized(fine)
    if @seen.has(normal) { continue }
    first = images_of(part, closed, fine).min_by(awkwardness) else panic("a group has the identity")
    @add(first, closed, fine)
    if not @seen.has(normal) { panic("an orbit is the same from any of its loci") }
  }
}

fn Search.add(edit self, first: Locus, closed: Group, fine: FineLattice) {
  proved require @is_valid(closed, fine), fine.is_reduced(first.origin)
  claim @is_valid(closed, fine), @follows(old self), @found == old @found + [first]

  images = images_of(first, closed, fine)
  if images.any(image => @seen.has(image)) { panic("no two orbits share a locus") }
  @seen.extend(images)
  @found.push(first)
}

fn images_of(place: Locus, closed: Group, fine: FineLattice) -> List<Locus> {
  claim every image in result { fine.is_reduced(image.origin) }

  closed.operations.map(op => place.moved_by(op, fine).normalized(fine))
}

// Prefers `x,x,z` to `x,-x,z`, `x,0,0` to `0,y,0`, `x,2x,0` to `2x,x,0`, and then what's nearest
// the origin.
fn awkwardness(place: Locus) -> List<Int> {
  entries = place.directions.flat_map(direction => direction)
  simplicity = [
    -place.dimension(),
    entries.count(entry => entry < 0),
    entries.sum(entry => entry.abs()),
  ]
  simplicity + entries.map(entry => (entry - 1).abs()) + [place.origin.sum()] + place.origin
}

fn orbit_of(representative: Locus, closed: Group, fine: FineLattice) -> Orbit {
  proved require locus.is_fine_form(fine, closed.centering), fine.is_reduced(representative.origin)
  claim result.coordinates[0] == representative, is_orbit(result, closed, fine)
  claim result.multiplicity * result.site.operations.size == closed.order()

  var coordinates = List<Locus>(), fixing = List<u8>()
  proof locus.no_motion_fixes(representative, fine)
  for at, op in closed.operations {
    // Both lists are right for the operations so far.
    invariant are_images(coordinates, representative, closed.operations[..at], fine)
    invariant are_fixing(fixing, representative, closed.operations[..at], fine)
    invariant if at > 0 { coordinates.first() == representative }

    image = representative.moved_by(op, fine)
    proof locus.image_is_unique(exact.motion(op), representative, image, representative, fine)
    coordinates.push_unique(image)
    if image == representative { fixing.push(u8(at)) }
  }

  proof orbit_times_site_is_group(closed, fine, representative, coordinates)
  Orbit {
    multiplicity: u32(coordinates.size * closed.centering.points_per_cell()),
    site: SiteSymmetry {
      symbol: point_group.symbol(fixing.map(at => closed.operations[at])),
      operations: fixing,
    },
    coordinates,
  }
}

// The rest is what the claims above say.

// Whether an orbit has its representative's images and the operations that fix it, and counts them.
pub spec fn is_orbit(orbit: Orbit, closed: Group, fine: FineLattice) -> Bool {
  opaque
  are_images(orbit.coordinates, orbit.coordinates[0], closed.operations, fine)
    and are_fixing(orbit.site.operations, orbit.coordinates[0], closed.operations, fine)
    and orbit.multiplicity == orbit.coordinates.size * closed.centering.points_per_cell()
}

// Whether `images` has each locus that the operations take `place` to, once.
spec fn are_images(
  images: [Locus],
  place: Locus,
  operations: [Operation],
  fine: FineLattice,
) -> Bool {
  images.all_distinct(image => image)
    and (every image in images {
      fine.is_reduced(image.origin)
        and any op in operations { locus.takes(exact.motion(op), place, image, fine) }
    })
    and every op in operations {
      any image in images { locus.takes(exact.motion(op), place, image, fine) }
    }
}

// Whether `positions` are those of the operations that fix `place`.
spec fn are_fixing(
  positions: [u8],
  place: Locus,
  operations: [Operation],
  fine: FineLattice,
) -> Bool {
  positions.all_distinct(at => at)
    and positions.size == count_taking(operations, place, place, fine)
    and every at in positions {
      at < operations.size and locus.takes(exact.motion(operations[at]), place, place, fine)
    }
}

spec fn count_taking(operations: [Operation], from: Locus, to: Locus, fine: FineLattice) -> Int {
  operations.count(op => locus.takes(exact.motion(op), from, to, fine))
}

// Whether `places` has the whole space, and with each place, an image of every part of it that an
// operation fixes.
spec fn is_complete(places: [Locus], closed: Group, fine: FineLattice) -> Bool {
  places.has(locus.whole_space) and every place in places {
    every op in closed.operations {
      every part in place.fixed_by(op, fine) {
        is_listed(part.normalized(fine), places, closed, fine)
      }
    }
  }
}

spec fn is_listed(image: Locus, places: [Locus], closed: Group, fine: FineLattice) -> Bool {
  opaque
  any place in places { images_of(place, closed, fine).has(image) }
}

spec fn has_parts(seen: Set<Locus>, place: Locus, op: Operation, fine: FineLattice) -> Bool {
  every part in place.fixed_by(op, fine) { seen.has(part.normalized(fine)) }
}

spec fn Search.is_valid(self, closed: Group, fine: FineLattice) -> Bool {
  (every place in @found { fine.is_reduced(place.origin) })
    and every image in @seen { is_listed(image, @found, closed, fine) }
}

spec fn Search.follows(self, earlier: Search) -> Bool {
  earlier.found.is_prefix_of(@found) and every image in earlier.seen { @seen.has(image) }
}

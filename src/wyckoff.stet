// Works out a group's Wyckoff orbits.
import ./group { Group }
import ./locus { FineLattice, Locus }
import ./operation { GeneratorSet, Operation }
import ./point_group

// `operations` are positions in the group's list. Each fixes the orbit's representative, once the
// right lattice vector is added to it.
pub data SiteSymmetry { symbol: Text, operations: List<u8> }

// `coordinates` begins with the representative. As in the International Tables, it leaves out the
// copies that centering adds, which `multiplicity` counts.
pub data Orbit { multiplicity: u32, site: SiteSymmetry, coordinates: List<Locus> }
  where not coordinates.is_empty()

pub fn Orbit.representative(self) -> Locus { @coordinates[0] }

// The multiplicity and the site symmetry are counted separately, so this rule is a real check.
pub data SpaceGroup { group: Group, orbits: List<Orbit> }
  where orbits.all(orbit => Int(orbit.multiplicity) * orbit.site.operations.size == group.order())

// Closes a set and finds its orbits, with the general position first. Fails with a Rejection.
pub fn solve(set: GeneratorSet) -> SpaceGroup {
  closed = group.close(set)
  fine = locus.fine_lattice(closed.centering)
  var orbits = representatives(closed, fine).map(first => orbit_of(first, closed, fine))
  orbits.sort_by(orbit => (-Int(orbit.multiplicity), awkwardness(orbit.representative())))
  SpaceGroup { group: closed, orbits }
}

// A site with more symmetry than its surroundings is the part of them that one more operation
// fixes. So cutting down from the whole space, one operation at a time, reaches every orbit.
fn representatives(closed: Group, fine: FineLattice) -> List<Locus> {
  var found: List<Locus> = [locus.whole_space], seen = Set.of(found), done = 0
  while done < found.size {
    for op in closed.operations {
      for part in found[done].fixed_by(op, fine) {
        if seen.has(part.normalized(fine)) { continue }
        images = closed.operations.map(other => part.moved_by(other, fine).normalized(fine))
        seen.extend(images)
        found.push(images.min_by(awkwardness) else panic("a group has the identity"))
      }
    }

    done += 1
  }

  found
}

// Prefers `x,x,z` to `x,-x,z`, `x,0,0` to `0,y,0`, `x,2x,0` to `2x,x,0`, and then what's nearest
// the origin.
fn awkwardness(place: Locus) -> List<Int> {
  entries = place.directions.flat_map(direction => direction)
  simplicity = [
    -place.dimension(),
    entries.count(entry => entry < 0),
    entries.sum(entry => entry.abs()),
  ]
  simplicity + entries.map(entry => (entry - 1).abs()) + [place.origin.sum()] + place.origin
}

fn orbit_of(representative: Locus, closed: Group, fine: FineLattice) -> Orbit {
  var coordinates = List<Locus>(), fixing = List<u8>()
  for at, op in closed.operations {
    image = representative.moved_by(op, fine)
    coordinates.push_unique(image)
    if image == representative { fixing.push(u8(at)) }
  }

  Orbit {
    multiplicity: u32(coordinates.size * closed.centering.points_per_cell()),
    site: SiteSymmetry {
      symbol: point_group.symbol(fixing.map(at => closed.operations[at])),
      operations: fixing,
    },
    coordinates,
  }
}

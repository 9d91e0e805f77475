// Checks a structure file's atoms against a group: where each one is, and what's in the cell.
import error
import ./atoms { Atom }
import ./group { Group }
import ./refusal
import ./site { Point }
import ./wyckoff { SpaceGroup }

const max_atoms = 1_000

// The most positions that the atoms could have, if none of them were on a special site.
const max_positions = 200_000

pub data PlacedAtom { atom: Atom, point: Point }

// `dummies` has the labels of the rows that were left out.
pub data Structure { placed: List<PlacedAtom>, dummies: List<Text> }

// `row` is the index of the atom's orbit in the table, and `same_site_as` that of an earlier atom.
pub data CheckedAtom {
  atom: Atom,
  point: Point,
  row: Int,
  same_site_as: Int?,
  is_near_own_image: Bool,
}

// `contents` has how many atoms of each element are in the cell, in the order that they first come.
pub data Report { atoms: List<CheckedAtom>, contents: Map<Text, atoms.Number>, dummies: List<Text> }

// Fails as `place_all` does.
pub fn check(text: Str, found: SpaceGroup) -> Report {
  Structure { placed, dummies } = place_all(text, found.group)
  shared = shared_sites(placed, found.group)
  checked = List.filled_by(placed.size, at => {
    PlacedAtom { atom, point } = placed[at]
    CheckedAtom {
      atom,
      point,
      row: site.find_row(point, found),
      same_site_as: shared[at],
      is_near_own_image: site.is_near_own_image(point, found.group),
    }
  })

  Report { contents: contents_of(checked, found), atoms: checked, dummies }
}

fn contents_of(checked: [CheckedAtom], found: SpaceGroup) -> Map<Text, atoms.Number> {
  var counts = Map<Text, atoms.Number>()
  for CheckedAtom { atom, row, .. } in checked {
    counts.get_or_insert(atom.element, 0) += atom.occupancy * found.orbits[row].multiplicity
  }

  counts
}

// Fails with 400 `bad_atoms` or `too_many_atoms`, or with 409 `unclear_site`.
pub fn place_all(text: Str, closed: Group) -> Structure {
  given = atoms.parse(text)
  limit = min(max_atoms, max_positions / closed.order())
  if given.atoms.size + given.dummies.size > limit {
    fail error.bad_request(
      "A group of order {closed.order()} can be checked with at most {limit} atoms.",
      code: "too_many_atoms",
    )
  }

  var placed = List<PlacedAtom>()
  for at, atom in given.atoms {
    point = site.place(site.point_at(atom.coordinates), closed) else fail unclear_site(at + 1, atom)
    placed.push(PlacedAtom { atom, point })
  }

  Structure { placed, dummies: given.dummies }
}

fn unclear_site(number: Int, atom: Atom) -> error.Error {
  refusal.naming(
    error.conflict(code: "unclear_site"),
    `The site of {name} is unclear. The operations that barely move it fix no point near it.`,
    "{atom.label} (atom {number})",
  )
}

// For each atom, the index of the first earlier one that has a position near its placed point.
fn shared_sites(placed: [PlacedAtom], closed: Group) -> List<Int?> {
  claim result.size == placed.size
  claim every at, later in placed {
    if result[at] is some(first) {
      0 <= first < at and site.has_position_near(placed[first].point, later.point, closed)
    }
  }

  claim every at, later in placed {
    every earlier in 0..at {
      if site.has_position_near(placed[earlier].point, later.point, closed) {
        result[at] is some(first) and first <= earlier
      }
    }
  }

  images = placed.map(one => site.images(one.point, closed))
  List.filled_by(placed.size, at => {
    images[..at].find_where(earlier => site.comes_near(earlier, placed[at].point, closed))
  })
}

// An atom's positions in the whole cell, each once.
pub fn positions_of(placed: PlacedAtom, found: SpaceGroup) -> List<Point> {
  positions = site.positions(placed.point, found.group)
  if positions.size != found.orbits[site.find_row(placed.point, found)].multiplicity {
    panic("an atom has as many positions as its orbit's multiplicity")
  }

  positions
}

// What clients are sent about a set. These have their own types, so that a field that's added to a
// stored row isn't sent by accident.
import csv
import json { Json }
import ./atoms
import ./comparison { Extras, Relation }
import ./operation { Operation, Rotation, Translation }
import ./point_group
import ./rejection { Rejection }
import ./rounding
import ./state { Submission }
import ./structure { CheckedAtom, PlacedAtom, Report }
import ./triplet
import ./wyckoff { Orbit, SpaceGroup }

// A set's line in a list. It has an order and a point group once it's closed.
pub data SetSummary {
  id: Text,
  name: Text,
  posted_at: Moment,
  status: Text,
  order: Int? = none,
  point_group: Text? = none,
}

pub fn summary_of(id: Str, submission: Submission) -> SetSummary {
  Submission { name, posted_at, outcome, .. } = submission
  var summary = SetSummary { id, name, posted_at, status: outcome.status() }
  if outcome is :closed(found) {
    summary.order = found.group.order()
    summary.point_group = point_group.symbol(found.group.operations)
  }

  summary
}

pub data SetReply is Json {
  id: Text,
  name: Text,
  posted_at: Moment,
  status: Text,
  generators: List<Operation>,
  centering: List<Translation>,
  group: GroupReply?,
  rejection: RejectionReply?,
}

pub fn of_set(id: Str, submission: Submission) -> SetReply {
  Submission { name, posted_at, set, outcome } = submission
  SetReply {
    id,
    name,
    posted_at,
    status: outcome.status(),
    generators: set.generators,
    centering: set.centering,
    group: if outcome is :closed(found) { of_group(found) } else { none },
    rejection: if outcome is :rejected(rejection) { of_rejection(rejection) } else { none },
  }
}

pub data GroupReply {
  order: Int,
  point_group: Text,
  centering: List<Translation>,
  operations: List<OperationReply>,
  orbits: List<OrbitReply>,
}

pub data OperationReply { triplet: Text, rotation: Rotation, translation: Translation }

pub fn of_group(found: SpaceGroup) -> GroupReply {
  GroupReply {
    order: found.group.order(),
    point_group: point_group.symbol(found.group.operations),
    centering: found.group.centering.points().map(operation.reduce),
    operations: found.group.operations.map(op => OperationReply {
      triplet: triplet.format_operation(op),
      rotation: op.rotation,
      translation: op.translation,
    }),
    orbits: found.orbits.map(of_orbit),
  }
}

// `site_operations` numbers the group's operations from 1.
pub data OrbitReply {
  multiplicity: Int,
  site_symmetry: Text,
  site_order: Int,
  site_operations: List<Int>,
  representative: Text,
  coordinates: List<Text>,
}

pub fn of_orbit(orbit: Orbit) -> OrbitReply {
  OrbitReply {
    multiplicity: orbit.multiplicity,
    site_symmetry: orbit.site.symbol,
    site_order: orbit.site.operations.size,
    site_operations: orbit.site.operations.map(at => Int(at) + 1),
    representative: orbit.representative().text(),
    coordinates: orbit.coordinates.map(place => place.text()),
  }
}

pub data RejectionReply {
  reason: Text,
  generators: List<Int>,
  product: Text,
  translation: Translation?,
  message: Text,
}

fn of_rejection(rejection: Rejection) -> RejectionReply {
  RejectionReply {
    reason: match rejection.reason {
      :stray_translation(_) => "stray_translation"
      :infinite_order => "infinite_order"
      :too_many_rotations => "too_many_rotations"
      :entry_too_large => "entry_too_large"
    },
    generators: rejection.generators(),
    product: rejection.product_text(),
    translation: if rejection.reason is :stray_translation(by) { by } else { none },
    message: rejection.message(),
  }
}

// `index` is how many times larger one group is, if it contains the other.
pub data ComparisonReply is Json {
  relation: Relation,
  index: Int?,
  shared_order: Int,
  left: SideReply,
  right: SideReply,
}

pub data SideReply {
  name: Text,
  order: Int,
  point_group: Text,
  extra_operations: List<Text>,
  extra_centering: List<Text>,
  orbits: List<OrbitReply>,
}

// Fails with 409 unless both sets are closed.
pub fn of_comparison(left: Submission, right: Submission) -> ComparisonReply {
  (a, b) = (left.space_group(), right.space_group())
  found = comparison.compare(a.group, b.group)
  larger_order = max(a.group.order(), b.group.order())
  ComparisonReply {
    relation: found.relation,
    index: if found.relation is :neither { none } else { larger_order / found.shared_order },
    shared_order: found.shared_order,
    left: of_side(left.name, a, found.only_left),
    right: of_side(right.name, b, found.only_right),
  }
}

fn of_side(name: Str, found: SpaceGroup, extras: Extras) -> SideReply {
  SideReply {
    name,
    order: found.group.order(),
    point_group: point_group.symbol(found.group.operations),
    extra_operations: extras.operations.map(triplet.format_operation),
    extra_centering: extras.centering.map(triplet.format_translation),
    orbits: found.orbits.map(of_orbit),
  }
}

// `dummies` is left out if there are none.
pub data CheckReply is Json {
  atoms: List<AtomReply>,
  contents: List<ElementReply>,
  dummies: List<Text>?,
}

// `orbit` numbers the table's rows from 1, and `same_site_as` the atoms. `near_own_image` is true
// or left out.
pub data AtomReply {
  label: Text,
  element: Text,
  placed: Text,
  orbit: Int,
  representative: Text,
  multiplicity: Int,
  site_symmetry: Text,
  same_site_as: Int?,
  near_own_image: Bool?,
}

pub data ElementReply { element: Text, count: Text }

pub fn of_check(report: Report, found: SpaceGroup) -> CheckReply {
  CheckReply {
    atoms: report.atoms.map(checked => of_atom(checked, found.orbits[checked.row])),
    contents: report.contents.map((element, count) => {
      ElementReply { element, count: atoms.written(count) }
    }),
    dummies: if report.dummies.is_empty() { none } else { report.dummies },
  }
}

fn of_atom(checked: CheckedAtom, orbit: Orbit) -> AtomReply {
  AtomReply {
    label: checked.atom.label,
    element: checked.atom.element,
    placed: rounding.written(rounding.millionths(checked.point)).join(","),
    orbit: checked.row + 1,
    representative: orbit.representative().text(),
    multiplicity: orbit.multiplicity,
    site_symmetry: orbit.site.symbol,
    same_site_as: checked.same_site_as.map(earlier => earlier + 1),
    near_own_image: if checked.is_near_own_image { true } else { none },
  }
}

pub const cell_header = "label,element,x,y,z,occupancy\r\n"

// A CSV row for each position, by atom and then by the coordinates as they're written. A label
// begins with a letter, so a spreadsheet won't take it for a formula.
pub fn cell_rows(batch: [PlacedAtom], found: SpaceGroup) -> Text {
  var sheet = csv.Writer.for_programs(',')
  for placed in batch {
    positions = structure.positions_of(placed, found)
    occupancy = atoms.written(placed.atom.occupancy)
    for rounded in positions.map(rounding.millionths).sorted_by(it => (it[0], it[1], it[2])) {
      sheet.write_cell(placed.atom.label)
      sheet.write_cell(placed.atom.element)
      for coordinate in rounding.written(rounded) { sheet.write_cell(coordinate) }
      sheet.write_cell(occupancy)
      sheet.end_row()
    }
  }

  sheet.take_text()
}

// Compares two groups operation by operation, in the cell and origin that they were posted in.
import ./group { Group }
import ./matrix
import ./operation { Operation, Translation }

// What the left group is to the right one.
pub type Relation = same | subgroup | supergroup | neither

// What one group lists that the other lacks.
pub data Extras { operations: List<Operation>, centering: List<Translation> }

// `shared_order` is the order of the operations that the two have in common, which are a group too.
pub data Comparison { relation: Relation, shared_order: Int, only_left: Extras, only_right: Extras }

pub fn compare(left: Group, right: Group) -> Comparison {
  vectors = left.centering.points()
  shared_order = left.operations.sum(op => vectors.count(vector => right.has(shifted(op, vector))))
  Comparison {
    relation: match (shared_order == left.order(), shared_order == right.order()) {
      (true, true) => :same
      (true, false) => :subgroup
      (false, true) => :supergroup
      (false, false) => :neither
    },
    shared_order,
    only_left: extras(left, right),
    only_right: extras(right, left),
  }
}

fn shifted(op: Operation, by: matrix.Vector) -> Operation {
  Operation { ..op, translation: operation.reduce(matrix.add(op.translation, by)) }
}

fn extras(own: Group, other: Group) -> Extras {
  Extras {
    operations: own.operations.filter(op => not other.has(op)),
    centering: own.centering.points()
      .filter(v => other.centering.reduce(v) != matrix.zero)
      .map(operation.reduce),
  }
}

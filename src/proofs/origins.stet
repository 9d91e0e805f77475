// Lemmas about motions that are seen from another origin.
part of origins

// Rp - p, in parts of a twelfth.
spec fn drift(rotation: exact.Matrix, p: Point) -> exact.Vector {
  rotation.apply(p.twelfths).minus(p.twelfths)
}

// The same in twelfths, if it's a whole number of them.
spec fn step(rotation: exact.Matrix, p: Point) -> exact.Vector {
  v = drift(rotation, p)
  if p.parts > 0 {
    exact.Vector { x: v.x / p.parts, y: v.y / p.parts, z: v.z / p.parts }
  } else {
    v
  }
}

proof fn view_adds_drift(seen: Motion, motion: Motion, p: Point) {
  claim is_view(seen, motion, p)
    == (seen.rotation == motion.rotation
      and seen.shift.minus(motion.shift).times(p.parts) == drift(motion.rotation, p))

  exact.identity_is_neutral(motion.rotation, motion.shift.times(p.parts))
}

proof fn view_adds_step(seen: Motion, motion: Motion, p: Point) {
  require p.parts > 0
  claim is_view(seen, motion, p)
    == (seen.rotation == motion.rotation
      and step(motion.rotation, p).times(p.parts) == drift(motion.rotation, p)
      and seen.shift == motion.shift.plus(step(motion.rotation, p)))

  view_adds_drift(seen, motion, p)
}

// The only motion of which `seen` can be the view.
spec fn source_of(seen: Motion, p: Point) -> Motion {
  opaque
  Motion { ..seen, shift: seen.shift.minus(step(seen.rotation, p)) }
}

proof fn view_has_source(seen: Motion, motion: Motion, p: Point) {
  require p.parts > 0, is_view(seen, motion, p)
  claim source_of(seen, p) == motion, seen.rotation == motion.rotation

  view_adds_step(seen, motion, p)
}

proof fn translation_is_own_view(by: exact.Vector, p: Point) {
  require p.parts > 0
  claim is_view(exact.translation(by), exact.translation(by), p)
  claim source_of(exact.translation(by), p) == exact.translation(by)
}

proof fn parts_multiply(a: Motion, b: Motion, parts: Int) {
  claim in_parts(a.times(b), parts) == in_parts(a, parts).times(in_parts(b, parts))

  exact.apply_to_multiple(a.rotation, b.shift, parts)
}

proof fn views_multiply(seen_a: Motion, seen_b: Motion, a: Motion, b: Motion, p: Point) {
  require is_view(seen_a, a, p), is_view(seen_b, b, p)
  claim is_view(seen_a.times(seen_b), a.times(b), p)

  // Between the two, going to the origin and back cancels out.
  (there, back) = (exact.translation(p.twelfths), exact.translation(exact.zero().minus(p.twelfths)))
  (left, right) = (in_parts(a, p.parts), in_parts(b, p.parts))
  prove there.times(back) == exact.no_motion()
  parts_multiply(a, b, p.parts)
  parts_multiply(seen_a, seen_b, p.parts)
  exact.motions_associate(back.times(left).times(there), back.times(right), there)
  exact.motions_associate(back.times(left).times(there), back, right)
  exact.cancel(back.times(left), there, back)
  exact.motions_associate(back, left, right)
}

proof fn view_inverts(seen: Motion, a: Motion, p: Point) {
  require is_view(seen, a, p), a.rotation.is_invertible()
  claim is_view(seen.inverse(), a.inverse(), p)

  undo = a.rotation.inverse()
  view_adds_drift(seen, a, p)
  view_adds_drift(seen.inverse(), a.inverse(), p)
  exact.matrix_inverse_undoes(a.rotation)
  exact.apply_in_turn(undo, a.rotation, p.twelfths)
  exact.apply_to_difference(undo, a.rotation.apply(p.twelfths), p.twelfths)
  exact.apply_to_difference(undo, seen.shift, a.shift)
  exact.apply_to_multiple(undo, seen.shift.minus(a.shift), p.parts)
}

proof fn has_translation(closed: Group, by: exact.Vector, p: Point) {
  require p.parts > 0
  claim shows(closed, exact.translation(by), p) == closed.centering.has(by)

  translation_is_own_view(by, p)
}

proof fn has_product(closed: Group, a: Motion, b: Motion, p: Point) {
  require p.parts > 0, shows(closed, a, p), shows(closed, b, p)
  claim shows(closed, a.times(b), p)

  views_multiply(a, b, source_of(a, p), source_of(b, p), p)
  view_has_source(a.times(b), source_of(a, p).times(source_of(b, p)), p)
  group.is_closed_before_reducing(closed, source_of(a, p), source_of(b, p))
}

// A lattice vector makes no difference.
proof fn has_neighbor(closed: Group, a: Motion, b: Motion, p: Point) {
  require p.parts > 0, shows(closed, a, p)
  require a.rotation == b.rotation, closed.centering.has(a.shift.minus(b.shift))
  claim shows(closed, b, p)

  gap = exact.zero().minus(a.shift.minus(b.shift))
  lattice.has_difference(closed.centering, exact.zero(), a.shift.minus(b.shift))
  has_translation(closed, gap, p)
  has_product(closed, exact.translation(gap), a, p)
  exact.identity_is_neutral(a.rotation, a.shift)
}

proof fn has_power(closed: Group, a: Motion, n: Int, p: Point) {
  require p.parts > 0, shows(closed, a, p)
  decreases n.abs()
  claim shows(closed, a.power(n), p)

  if n == 0 {
    lattice.has_zero(closed.centering)
    has_translation(closed, exact.zero(), p)
  } else {
    view_inverts(a, source_of(a, p), p)
    view_has_source(a.inverse(), source_of(a, p).inverse(), p)
    group.contains_inverse(closed, source_of(a, p))
    (nearer, factor) = if n > 0 { (n - 1, a) } else { (n + 1, a.inverse()) }
    has_power(closed, a, nearer, p)
    has_product(closed, a.power(nearer), factor, p)
  }
}

// Whether the group, as it's seen from p, has the set's generators and centering vectors.
spec fn shows_set(closed: Group, set: GeneratorSet, p: Point) -> Bool {
  (every op in set.generators { shows(closed, exact.motion(op), p) })
    and every v in set.centering { closed.centering.has(exact.vector(v)) }
}

proof fn has_word(closed: Group, set: GeneratorSet, word: [Factor], p: Point) {
  require p.parts > 0, shows_set(closed, set, p)
  claim shows(closed, rejection.value(word, set), p)

  lattice.has_zero(closed.centering)
  has_translation(closed, exact.zero(), p)
  if word.last() is some(last) {
    (rest, base) = (word[..word.size - 1], rejection.motion_of(last.source, set))
    has_translation(closed, base.shift, p)
    has_word(closed, set, rest, p)
    has_power(closed, base, last.power, p)
    has_product(closed, rejection.value(rest, set), base.power(last.power), p)
  }
}

proof fn has_generators(closed: Group, set: GeneratorSet, copied: GeneratorSet, p: Point) {
  require p.parts > 0, is_copy(copied, set, p), closed.centering.is_made_of(set.centering)
  require every word: Word { closed.contains(rejection.value(word, set)) }
  claim shows_set(closed, copied, p), rejection.has_inverses(copied)

  prove every at, op in copied.generators { shows(closed, exact.motion(op), p) } by {
    motion = exact.motion(set.generators[at])
    view = Motion { ..motion, shift: motion.shift.plus(step(motion.rotation, p)) }
    moved_by_step(op, set.generators[at], p)
    view_has_source(view, motion, p)
    group.generator_is_own_word(set, at)
    prove closed.contains(rejection.value([Factor { source: :generator(at + 1) }], set))
    gap = view.shift.minus(exact.vector(op.translation))
    lattice.has_whole_cells(closed.centering, set.centering, exact.Vector {
      x: gap.x / 12,
      y: gap.y / 12,
      z: gap.z / 12,
    })

    has_neighbor(closed, view, exact.motion(op), p)
  }
}

proof fn moved_by_step(seen: Operation, op: Operation, p: Point) {
  spec motion = exact.motion(op)
  spec view = Motion { ..motion, shift: motion.shift.plus(step(motion.rotation, p)) }

  require p.parts > 0, is_moved(seen, op, p)

  claim is_view(view, motion, p), view.rotation == exact.matrix(seen.rotation)
  claim is_whole_cells(view.shift.minus(exact.vector(seen.translation)))

  prove every other: Motion {
    if is_view(other, motion, p) { other == view }
  } by {
    view_adds_step(other, motion, p)
  }
}

proof fn copy_goes_back(copied: GeneratorSet, set: GeneratorSet, p: Point) {
  require p.parts > 0, is_copy(copied, set, p)
  claim is_copy(set, copied, p.opposite())

  prove every at, op in copied.generators { is_moved(set.generators[at], op, p.opposite()) } by {
    (seen, motion) = (exact.motion(op), exact.motion(set.generators[at]))
    by_step = step(seen.rotation, p)
    moved_by_step(op, set.generators[at], p)
    view_adds_step(Motion { ..motion, shift: motion.shift.plus(by_step) }, motion, p)
    exact.apply_to_difference(seen.rotation, exact.zero(), p.twelfths)
    exact.identity_is_neutral(seen.rotation, p.twelfths)
    back = Motion { ..seen, shift: seen.shift.minus(by_step) }
    view_adds_drift(back, seen, p.opposite())
  }
}

// No two of a group's operations share a rotation, so a group that has all of them is no smaller.
proof fn has_operations(closed: Group, found: Group, set: GeneratorSet, p: Point) {
  require p.parts > 0, shows_set(closed, set, p), found.centering == closed.centering
  require every op in found.operations { group.is_generated(op, set, found.centering) }
  claim every op in found.operations { shows(closed, exact.motion(op), p) }
  claim found.operations.size <= closed.operations.size

  rotations = closed.operations.map(op => exact.matrix(op.rotation))
  prove every op in found.operations {
    shows(closed, exact.motion(op), p) and rotations.has(exact.matrix(op.rotation))
  } by {
    prove every word: Word {
      if group.stands_for(op, rejection.value(word, set), found.centering) {
        shows(closed, exact.motion(op), p)
      }
    } by {
      has_word(closed, set, word, p)
      has_neighbor(closed, rejection.value(word, set), exact.motion(op), p)
    }
  }

  pigeonhole(found.operations, op => exact.matrix(op.rotation), rotations)
}

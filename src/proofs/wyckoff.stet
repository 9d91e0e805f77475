// The orbit-stabilizer theorem.
part of wyckoff

spec fn rotation_of(op: Operation) -> exact.Matrix { exact.matrix(op.rotation) }

proof fn filter_keeps_distinct(operations: [Operation], test: fn(Operation) -> Bool) {
  require operations.all_distinct(op => op.rotation)
  claim operations.filter(test).all_distinct(op => op.rotation)

  if operations.last() is some(last) {
    rest = operations[..operations.size - 1]
    filter_keeps_distinct(rest, test)
    prove every op in rest.filter(test) { rest.has(op) and op.rotation != last.rotation }
  }
}

// Following it by `g` turns each operation that takes p to q into a different one that takes p to
// r.
proof fn at_least_as_many(
  closed: Group,
  fine: FineLattice,
  g: Motion,
  p: Locus,
  q: Locus,
  r: Locus,
) {
  require locus.is_fine_form(fine, closed.centering), closed.contains(g), locus.takes(g, q, r, fine)
  claim count_taking(closed.operations, p, q, fine) <= count_taking(closed.operations, p, r, fine)

  (operations, centering) = (closed.operations, closed.centering)
  to_q = operations.filter(op => locus.takes(exact.motion(op), p, q, fine))
  to_r = operations.filter(op => locus.takes(exact.motion(op), p, r, fine))
  locus.fine_form_is_kept(fine, centering, g.rotation)
  lattice.has_zero(centering)
  prove every op in to_q { to_r.map(rotation_of).has(g.rotation.times(rotation_of(op))) } by {
    product = g.times(exact.motion(op))
    group.is_closed_before_reducing(closed, g, exact.motion(op))
    locus.takes_in_turn(g, exact.motion(op), p, q, r, fine)
    if operations.first_where(other => group.stands_for(other, product, centering)) is some(other) {
      locus.reduced_takes_alike(other, product, p, r, fine, centering)
      prove to_r.has(other)
      prove to_r.map(rotation_of).has(rotation_of(other))
    }
  }

  filter_keeps_distinct(operations, op => locus.takes(exact.motion(op), p, q, fine))
  prove every i in 0..to_q.size {
    every j in 0..i {
      g.rotation.times(rotation_of(to_q[i])) != g.rotation.times(rotation_of(to_q[j]))
    }
  } by {
    exact.left_factor_cancels(g.rotation, rotation_of(to_q[i]), rotation_of(to_q[j]))
  }

  pigeonhole(to_q, op => g.rotation.times(rotation_of(op)), to_r.map(rotation_of))
}

// As many operations take a locus to any of its images as fix it.
proof fn as_many_as_fix(closed: Group, fine: FineLattice, op: Operation, p: Locus, q: Locus) {
  require locus.is_fine_form(fine, closed.centering), closed.operations.has(op)
  require locus.takes(exact.motion(op), p, q, fine)
  claim count_taking(closed.operations, p, q, fine) == count_taking(closed.operations, p, p, fine)

  g = exact.motion(op)
  lattice.has_zero(closed.centering)
  at_least_as_many(closed, fine, g, p, p, q)

  group.contains_inverse(closed, g)
  exact.inverse_undoes(g)
  locus.no_motion_fixes(p, fine)
  locus.fine_form_is_kept(fine, closed.centering, g.inverse().rotation)
  locus.takes_in_turn(g.inverse(), g, p, q, p, fine)
  at_least_as_many(closed, fine, g.inverse(), p, q, p)
}

proof fn one_image_each(op: Operation, place: Locus, images: [Locus], fine: FineLattice) {
  require images.all_distinct(image => image),
    every image in images { fine.is_reduced(image.origin) }
  claim images.sum(image => Int(locus.takes(exact.motion(op), place, image, fine)))
    == Int(any image in images { locus.takes(exact.motion(op), place, image, fine) })

  if images.last() is some(last) {
    rest = images[..images.size - 1]
    one_image_each(op, place, rest, fine)
    if locus.takes(exact.motion(op), place, last, fine) {
      prove every image in rest { not locus.takes(exact.motion(op), place, image, fine) } by {
        locus.image_is_unique(exact.motion(op), place, last, image, fine)
      }
    }
  }
}

// Each operation takes the locus to one image, so counting them image by image counts them all.
proof fn orbit_times_site_is_group(
  closed: Group,
  fine: FineLattice,
  place: Locus,
  images: [Locus],
) {
  require locus.is_fine_form(fine, closed.centering),
    are_images(images, place, closed.operations, fine)
  claim images.size * count_taking(closed.operations, place, place, fine) == closed.operations.size

  operations = closed.operations
  site_order = count_taking(operations, place, place, fine)
  prove every op in operations {
    images.sum(image => Int(locus.takes(exact.motion(op), place, image, fine))) == 1
  } by {
    one_image_each(op, place, images, fine)
  }

  prove every image in images {
    operations.sum(op => Int(locus.takes(exact.motion(op), place, image, fine))) == site_order
  } by {
    if operations.first_where(op => locus.takes(exact.motion(op), place, image, fine)) is some(op) {
      as_many_as_fix(closed, fine, op, place, image)
    }
  }

  sum_by_rows_or_columns(
    operations,
    images,
    (op, image) => Int(locus.takes(exact.motion(op), place, image, fine)),
    _ => 1,
    _ => site_order,
  )
}

proof fn order_makes_no_difference(
  places: [Locus],
  reordered: [Locus],
  closed: Group,
  fine: FineLattice,
) {
  require is_complete(places, closed, fine)
  require every place in places { reordered.has(place) }
  require every place in reordered { places.has(place) }
  claim is_complete(reordered, closed, fine)

  prove every image: Locus {
    if is_listed(image, places, closed, fine) { is_listed(image, reordered, closed, fine) }
  }
}

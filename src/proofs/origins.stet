// Lemmas about motions that are seen from another origin.
part of origins

// Rp - p, in parts of a twelfth.
spec fn drift(rotation: exact.Matrix, p: Point) -> exact.Vector {
  rotation.apply(p.twelfths).minus(p.twelfths)
}

// The same in twelfths, if it's a whole number of them.
spec fn step(rotation: exact.Matrix, p: Point) -> exact.Vector {
  v = drift(rotation, p)
  if p.parts > 0 {
    exact.Vector { x: v.x / p.parts, y: v.y / p.parts, z: v.z / p.parts }
  } else {
    v
  }
}

proof fn view_adds_drift(seen: Motion, motion: Motion, p: Point) {
  claim is_view(seen, motion, p)
    == (seen.rotation == motion.rotation
      and seen.shift.minus(motion.shift).times(p.parts) == drift(motion.rotation, p))

  exact.identity_is_neutral(motion.rotation, motion.shift.times(p.parts))
}

proof fn view_adds_step(seen: Motion, motion: Motion, p: Point) {
  require p.parts > 0
  claim is_view(seen, motion, p)
    == (seen.rotation == motion.rotation
      and step(motion.rotation, p).times(p.parts) == drift(motion.rotation, p)
      and seen.shift == motion.shift.plus(step(motion.rotation, p)))

  view_adds_drift(seen, motion, p)
}

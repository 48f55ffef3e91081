// What "divides" means in the claims about spans, equations and a player's deductions, and the
// lemmas that the proofs about spans rest on. Nothing here ever runs.

pub spec fn divides(step: Int, n: Int) -> Bool {
  if step == 0 { n == 0 } else { n % step == 0 }
}

pub proof fn divides_through(fine: Int, coarse: Int, n: Int) {
  require fine >= 0 and divides(fine, coarse) and divides(coarse, n)
  claim divides(fine, n)
}

pub proof fn divides_sum(step: Int, step_a: Int, a: Int, step_b: Int, b: Int) {
  require step >= 0 and divides(step, step_a) and divides(step, step_b)
  require divides(step_a, a) and divides(step_b, b)
  claim divides(step, a + b)

  // The common step divides each part.
  divides_through(step, step_a, a)
  divides_through(step, step_b, b)
}

pub proof fn divides_scaled(step: Int, n: Int, factor: Int) {
  require step >= 0 and divides(step, n)
  claim if factor >= 0 {
    divides(factor * step, factor * n)
  } else {
    divides(-factor * step, -factor * n)
  }
}

// The steps of Khachiyan's method, which shift weight toward outlying points.
//
// Each point is lifted to a vector q by putting a 1 before it, and M is their moment matrix. A step
// raises det M, and with it the lower bound on the volume. A point's leverage, q^T M^-1 q, says how
// far out it lies. The weighted mean of the leverages is always the size of q, and the weights are
// the best ones when no leverage is above that. The gap is how far above it the highest one is.

import ./vector { Vector, dot }

// The inverse and the leverages are updated at each step, so their rounding errors build up. A
// Balance should be made afresh every so often.
pub type Balance {
  lifted: List<Vector>,
  pub readonly weights: List<F64>,
  leverages: List<F64>,
  inverse: List<Vector>,
}

// Moving `amount` of the donor's weight would multiply det M by 1 + gain.
data Transfer { donor: Size, amount: F64, gain: F64 }

// The vectors have to be whitened, so that M is the identity.
pub fn Balance.new(take lifted: List<Vector>, take weights: List<F64>) -> Balance {
  require weights.size == lifted.size, not lifted.is_empty()

  leverages = lifted.map(q => dot(q, q))
  inverse = vector.standard_basis(lifted[0].size)
  Balance { lifted, weights, leverages, inverse }
}

pub fn Balance.gap(self) -> F64 { @gap_at(@outermost()) }

// Shifts weight until the gap is within `goal` or the steps run out, and returns how many it took.
pub fn Balance.run(edit self, goal: F64, max_steps: Size) -> Size {
  claim result <= max_steps

  for taken in 0..max_steps {
    outermost = @outermost()
    if @gap_at(outermost) <= goal { return taken }
    @shift_toward(outermost)
  }

  max_steps
}

fn Balance.outermost(self) -> Size {
  @leverages.find_max_by(each => each) else panic("there are no points")
}

fn Balance.gap_at(self, index: Size) -> F64 { @leverages[index] - F64(@inverse.size) }

fn Balance.shift_toward(edit self, outermost: Size) {
  size = F64(@inverse.size)
  leverage = @leverages[outermost]

  // Khachiyan's own step takes the same share of every weight. This share raises det M the most.
  share = (leverage - size) / (size * (leverage - 1.0))
  log_gain = (size - 1.0) * (-share).log1p() + (share * (leverage - 1.0)).log1p()
  if @best_transfer(outermost) is some(transfer) and transfer.gain.log1p() > log_gain {
    @add_weight(outermost, transfer.amount)  // This comes first, or M could become singular.
    @add_weight(transfer.donor, -transfer.amount)
  } else {
    @add_weight(outermost, share / (1.0 - share))
    @scale_weights(1.0 - share)
  }
}

// Finds the one point whose weight it would help most to move to `receiver`. Khachiyan's step alone
// never empties an inner point, so it needs ten times the steps for each further digit.
fn Balance.best_transfer(self, receiver: Size) -> Transfer? {
  pull = @pull(receiver)
  var best: Transfer? = none
  for donor, weight in @weights {
    slope = @leverages[receiver] - @leverages[donor]
    if weight == 0.0 or slope <= 0.0 { continue }

    // Moving an amount a multiplies det M by 1 + slope * a - bend * a^2.
    overlap = dot(@lifted[donor], pull)
    bend = @leverages[receiver] * @leverages[donor] - overlap * overlap
    amount = if slope < 2.0 * bend * weight { min(slope / (2.0 * bend), weight) } else { weight }
    gain = amount * (slope - bend * amount)
    if gain > (best?.gain else 0.0) { best = Transfer { donor, amount, gain } }
  }

  best
}

// Returns M^-1 q for a point's q.
fn Balance.pull(self, index: Size) -> Vector { @inverse.map(row => dot(row, @lifted[index])) }

// Keeps the inverse and the leverages up to date by the Sherman-Morrison formula.
fn Balance.add_weight(edit self, index: Size, amount: F64) {
  pull = @pull(index)
  factor = amount / (1.0 + amount * @leverages[index])
  for i, x in pull { vector.add_scaled(edit @inverse[i], pull, -factor * x) }
  for i, q in @lifted {
    overlap = dot(q, pull)
    @leverages[i] -= factor * overlap * overlap
  }

  @weights[index] += amount
}

fn Balance.scale_weights(edit self, factor: F64) {
  for edit weight in @weights { weight *= factor }
  for edit leverage in @leverages { leverage /= factor }
  for edit row in @inverse {
    for edit x in row { x /= factor }
  }
}

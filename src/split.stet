// Splits an offset into one move within each of several ellipsoids around zero, so that the
// largest move, in its own ellipsoid's radii, is as small as it can be.
//
// That size is the offset's gauge. It's at most 1 just when the offset is in the sum of the
// ellipsoids, and two shapes meet just when the offset between their centers is in their sum.
//
// Give the parts weights that add up to 1, and take the moves with the least weighted mean of their
// squared sizes. The gauge is between the root of that mean and the largest size, and the two meet
// for the weights that make the mean highest. The mean is concave, so Newton's method finds them,
// with a shrinking logarithmic barrier that keeps each weight above zero.

import ./equations { Equations }
import ./vector { Vector, dot, length }

// Any vectors generate an ellipsoid, as in axis.stet.
pub type Part = List<Vector>

// Below this, the barrier would be lost in the rounding of the mean.
const min_barrier = 2e-16

// No step takes more than this share of a weight away.
const max_drop = 0.995

// A search needs about a dozen steps, and seldom halves one. These only end one that's stuck.
const max_steps = 200
const max_halvings = 10

pub type Split {
  // The generators and the offset, in coordinates that make the sum of the parts about round. That
  // costs only each coordinate's own rounding, and leaves nothing that depends on its units.
  round: Equations,
  target: Vector,

  // The offset's length in those coordinates. `target` has a length of 1.
  scale: F64,

  // About how far the sum reaches in its widest coordinate.
  width: F64,

  // Part k's generators are from `starts[k]` up to `starts[k + 1]`.
  starts: List<Size>,
  trial: Trial,
  barrier: F64,
}

// The best moves for some weights.
type Trial {
  weights: List<F64>,
  equations: Equations,
  heights: Vector,

  // How much of each generator is used, times the root of its part's weight.
  weighted: Vector,
  squared_sizes: List<F64>,
  mean: F64,
}

// Improves a split until `is_enough` accepts it, or it's as good as rounding allows. The parts
// together have to span the space. Returns none if the offset is zero on their scale.
pub fn search(parts: [Part], offset: [F64], is_enough: fn(Split) -> Bool) -> Split? {
  var split = try Split.of(parts, offset)
  for _ in 0..max_steps {
    if is_enough(split) or not split.improve() { break }
  }

  split
}

fn Split.of(parts: [Part], offset: [F64]) -> Split? {
  var starts: List<Size> = [0]
  for k, part in parts { starts.push(starts[k] + part.size) }
  rows = List.filled_by(offset.size, i => {
    var row = List<F64>()
    row.reserve(starts[parts.size])
    for part in parts {
      for generator in part { row.push(generator[i]) }
    }

    row
  })

  width = vector.longest(rows)
  round = Equations(rows)
  heights = round.heights(offset)
  target = try vector.unit(heights)
  trial = Trial(round.rows, target, starts, parts.map(_ => 1.0 / F64(parts.size)))
  Split { round, target, scale: length(heights), width, starts, trial, barrier: 1.0 }
}

// Returns the size of the largest move, which the gauge can't be above.
pub fn Split.upper(self) -> F64 { @scale * @trial.largest().sqrt() }

// Returns how far the offset reaches along `direction`, over how far the sum does. The gauge can't
// be below that.
pub fn Split.lower(self) -> F64 {
  var reach = 0.0
  for k, weight in @trial.weights { reach += weight * @trial.squared_sizes[k].sqrt() }
  @scale * @trial.mean / reach
}

// Returns how much of each generator is used, part by part. That adds up to the offset.
pub fn Split.shares(self) -> Vector {
  var shares = copy @trial.weighted
  for k, weight in @trial.weights {
    for i in @starts[k]..@starts[k + 1] { shares[i] *= @scale / weight.sqrt() }
  }

  shares
}

// Returns the unit vector for which `lower` holds.
pub fn Split.direction(self) -> Vector? {
  // Going back to the caller's coordinates divides by their widths, which mustn't overflow.
  in_round = vector.scaled(@trial.equations.multipliers(@trial.heights), @width.sqrt())
  vector.unit(@round.multipliers(in_round))
}

// Takes one step, or returns false if rounding leaves nothing to gain.
fn Split.improve(edit self) -> Bool {
  count = F64(@trial.weights.size)
  if not @trial.largest() / @trial.mean - 1.0 > 2.0 * count * min_barrier { return false }

  // A barrier that rose again could make the search cycle, and one that fell at once could jam it.
  spread = @trial.spread()
  aim = max(spread * spread.clamp(0.001, 0.1) / count, min_barrier)
  @barrier = min(@barrier, aim * @trial.mean)

  step = @trial.newton_step(@starts, @barrier)
  needed = @trial.merit(@barrier) - 8.0 * F64.epsilon() * @trial.mean
  var share = max_drop / max(max_drop, -(step.min() else 0.0))
  for _ in 0..max_halvings {
    weights = List.filled_by(step.size, k => @trial.weights[k] * (1.0 + share * step[k]))
    next = Trial(@round.rows, @target, @starts, vector.scaled(weights, 1.0 / weights.sum()))
    if next.merit(@barrier) >= needed {
      @trial = next
      return true
    }

    share /= 2.0
  }

  false
}

fn Trial.new(rows: [Vector], target: [F64], starts: [Size], take weights: List<F64>) -> Trial {
  var stretched = copy rows
  for k, weight in weights {
    factor = 1.0 / weight.sqrt()
    for edit row in stretched {
      for i in starts[k]..starts[k + 1] { row[i] *= factor }
    }
  }

  equations = Equations(stretched)
  heights = equations.heights(target)
  weighted = equations.shortest(heights)
  squared_sizes = List.filled_by(weights.size, k => {
    own = weighted[starts[k]..starts[k + 1]]
    dot(own, own) / weights[k]
  })

  Trial { mean: dot(weights, squared_sizes), weights, equations, heights, weighted, squared_sizes }
}

fn Trial.largest(self) -> F64 { @squared_sizes.max() else 0.0 }

fn Trial.merit(self, barrier: F64) -> F64 {
  var product = 1.0
  for weight in @weights { product *= weight }
  @mean + barrier * product.ln()
}

// Returns how far the squared sizes typically are from their mean, as a share of it.
fn Trial.spread(self) -> F64 {
  var total = 0.0
  for k, weight in @weights { total += weight * (@squared_sizes[k] / @mean - 1.0).abs() }
  total
}

// Returns the share by which each weight should grow, to bring each squared size plus the barrier's
// push to the same level.
fn Trial.newton_step(self, starts: [Size], barrier: F64) -> Vector {
  (count, width) = (@weights.size, @weighted.size)
  level = @mean + F64(count) * barrier
  slacks = List.filled_by(count, k => @weights[k] * (level - @squared_sizes[k]))

  // The products of these rows are the curvature of the mean, of the barrier, and of a penalty for
  // changing the weights' total.
  curvature = Equations(List.filled_by(count, k => {
    var row = List.filled(width + count + 1, 0.0)
    for i in starts[k]..starts[k + 1] { row[i] = (2.0).sqrt() * @weighted[i] }
    @equations.strip(edit row[..width])
    row[width + k] = max(barrier, slacks[k]).sqrt()
    row[width + count] = level.sqrt() * @weights[k]
    row
  }))

  curvature.multipliers(curvature.heights(slacks.map(slack => barrier - slack)))
}

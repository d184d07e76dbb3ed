// Searches for the best weights, in rounds of Khachiyan's steps. See khachiyan.stet for the terms.

import ./khachiyan { Balance }
import ./moments { Moments }
import ./span { Span }
import ./support { Support }
import ./vector { Vector, dot }

// A round is cut short after this many steps, before its rounding errors can build up.
const steps_per_round = 1000

pub type Search {
  rank: Size,

  // Each point in turn, as a 1 and its `rank` coordinates in the flat. Every round applies a linear
  // map to these, which changes no leverage.
  lifted: List<F64>,
  weights: List<F64>,
  pub readonly steps: Size = 0,
}

// Starts with all the weight on the span's corners.
pub fn Search.new(points: [Vector], span: Span) -> Search {
  origin = points[span.corners[0]]
  var lifted = List<F64>(), weights = List.filled(points.size, 0.0)
  for point in points {
    lifted.push(1.0)
    for i, direction in span.directions {
      lifted.push(vector.height(point, origin, direction) / span.widths[i])
    }
  }

  for corner in span.corners { weights[corner] = 1.0 / F64(span.corners.size) }
  Search { rank: span.directions.size, lifted, weights }
}

// Returns the points that have weight, in the input's order.
pub fn Search.support(self) -> List<Support> {
  var found = List<Support>()
  for index, weight in @weights {
    if weight > 0.0 { found.push(Support { index, weight }) }
  }

  found
}

// Goes on until the weights promise this excess, or as little as rounding lets them, or until the
// search has taken `max_steps` in all.
pub fn Search.improve(edit self, excess: F64, max_steps: Size) {
  if @rank == 0 { return }

  goal = allowed_gap(@rank, excess)
  while @steps < max_steps {
    gap = @whiten() - F64(@rank + 1)
    if gap <= goal { return }
    @run_round(goal, min(steps_per_round, max_steps - @steps))
  }
}

// A gap g in k dimensions bounds the ratio of volumes by (1 + g / k)^(k / 2).
fn allowed_gap(rank: Size, excess: F64) -> F64 {
  k = F64(rank)
  lost_in_rounding = 16.0 * (k + 1.0) * (k + 1.0) * F64.epsilon()
  max(k * (2.0 / k * excess.log1p()).expm1(), lost_in_rounding)
}

// Changes to coordinates in which the moment matrix is the identity. Returns the highest leverage.
fn Search.whiten(edit self) -> F64 {
  size = @rank + 1
  total = @weights.sum()
  var sums = Moments(size)
  for each in @support() {
    @weights[each.index] /= total  // Rounding lets the total drift from 1.
    sums.add(@point(each.index), @weights[each.index])
  }

  root = sums.root() else panic("the weighted points no longer span the flat")
  var highest = 0.0
  for index in 0..@weights.size {
    edit q = @lifted[index * size..(index + 1) * size]
    root.whiten(edit q)
    highest = max(highest, dot(q, q))
  }

  highest
}

fn Search.run_round(edit self, goal: F64, max_steps: Size) {
  var balance = Balance(List.filled_by(@weights.size, index => copy @point(index)), @weights)
  for _ in 0..max_steps {
    if not balance.step(goal) { break }
    @steps += 1
  }

  @weights = balance.weights
}

fn Search.point(self, index: Size) -> [F64] { @lifted.chunk(index, @rank + 1) }

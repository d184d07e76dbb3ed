// Searches for the best weights, in rounds of Khachiyan's steps. See khachiyan.stet for the terms.

import ./khachiyan { Balance }
import ./moments { Moments }
import ./span { Span }
import ./support { Support }
import ./vector { Vector, dot }

// A round is cut short after this many steps, before its rounding errors can build up.
const steps_per_round = 1000

// More blocks make each step slower, and fewer make for more rounds.
const blocks_per_dimension = 64

pub type Search {
  rank: Size,

  // Each point in turn, as a 1 and its `rank` coordinates in the flat. Every round applies a linear
  // map to these, which changes no leverage.
  lifted: List<F64>,
  weights: List<F64>,
  pub readonly steps: Size = 0,
}

// Starts with all the weight on the span's corners.
pub fn Search.new(points: [Vector], span: Span) -> Search {
  origin = points[span.corners[0]]
  var lifted = List<F64>(), weights = List.filled(points.size, 0.0)
  for point in points {
    lifted.push(1.0)
    for i, direction in span.directions {
      lifted.push(vector.height(point, origin, direction) / span.widths[i])
    }
  }

  for corner in span.corners { weights[corner] = 1.0 / F64(span.corners.size) }
  Search { rank: span.directions.size, lifted, weights }
}

// Returns the points that have weight, in the input's order.
pub fn Search.support(self) -> List<Support> {
  claim support.are_distinct(result, @weights.size)
  claim every each in result { each.weight > 0.0 }

  var found = List<Support>()
  for index, weight in @weights {
    if weight > 0.0 { found.push(Support { index, weight }) }
  }

  found
}

// Goes on until the weights promise this excess, or as little as rounding lets them, or until the
// search has taken `max_steps` in all.
pub fn Search.improve(edit self, excess: F64, max_steps: Size) {
  claim @steps <= max(old @steps, max_steps)
  claim @steps >= max_steps or @has_reached(excess)

  if @rank == 0 { return }

  goal = allowed_gap(@rank, excess)
  while @steps < max_steps {
    @whiten()
    chosen = @shortlist()
    var balance = @balance_of(chosen)
    if balance.gap() <= goal { return }

    // The shortlist may lack points that matter, so it's not worth balancing it all the way.
    taken = balance.run(max(goal, balance.gap() / 10.0), min(steps_per_round, max_steps - @steps))
    if taken == 0 { panic("a round that had a gap to close took no step") }

    for i, index in chosen { @weights[index] = balance.weights[i] }
    @steps += taken
  }
}

// The gap, as a fresh round would find it, is small enough for this excess or is lost in rounding.
pub fn Search.has_reached(self, excess: F64) -> Bool {
  @rank == 0 or @balance_of(@shortlist()).gap() <= allowed_gap(@rank, excess)
}

fn Search.balance_of(self, chosen: [Size]) -> Balance {
  Balance(chosen.map(index => copy @point(index)), chosen.map(index => @weights[index]))
}

// A gap g in k dimensions bounds the ratio of volumes by (1 + g / k)^(k / 2).
fn allowed_gap(rank: Size, excess: F64) -> F64 {
  k = F64(rank)
  lost_in_rounding = 16.0 * (k + 1.0) * (k + 1.0) * F64.epsilon()
  max(k * (2.0 / k * excess.log1p()).expm1(), lost_in_rounding)
}

// Changes to coordinates in which the moment matrix is the identity, so that a point's leverage is
// its squared length.
fn Search.whiten(edit self) {
  size = @rank + 1
  total = @weights.sum()
  var sums = Moments(size)
  for each in @support() {
    @weights[each.index] /= total  // Rounding lets the total drift from 1.
    sums.add(@point(each.index), @weights[each.index])
  }

  root = sums.root() else panic("the weighted points no longer span the flat")
  for index in 0..@weights.size { root.whiten(edit @lifted[index * size..(index + 1) * size]) }
}

// Returns the indexes that a round works on: the points that have weight, and the outermost of the
// others in each block of the input. Those are spread out, where the outermost few of the whole
// input would often be neighbors. The outermost of all is among them, so their gap is the input's.
fn Search.shortlist(self) -> List<Size> {
  var chosen = @support().map(each => each.index)
  block_size = 1 + @weights.size / (blocks_per_dimension * @rank)
  for start in 0..@weights.size by block_size {
    var outermost: Size? = none, highest = 0.0
    for index in start..min(start + block_size, @weights.size) {
      leverage = dot(@point(index), @point(index))
      if leverage > highest and @weights[index] == 0.0 { (outermost, highest) = (index, leverage) }
    }

    if outermost is some(index) { chosen.push(index) }
  }

  chosen
}

fn Search.point(self, index: Size) -> [F64] { @lifted.chunk(index, @rank + 1) }

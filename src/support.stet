// A point that shapes an ellipsoid. `index` is its place in the input. The weights of a fit's
// supporting points are positive, and add up to 1.
pub data Support { index: Size, weight: F64 }

// Each index is below `count`, and they rise, so none is repeated.
pub spec fn are_distinct(support: [Support], count: Int) -> Bool {
  every i in 0..support.size {
    support[i].index < count and every j in 0..i { support[j].index < support[i].index }
  }
}

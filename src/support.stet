// A point that shapes an ellipsoid. `index` is its place in the input. The weights of a fit's
// supporting points are positive, and add up to 1.
pub data Support { index: Size, weight: F64 }

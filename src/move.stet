// Moves an ellipsoid without turning it.

part of shape

// Returns the same shape, with `displacement` added to its center.
pub fn Ellipsoid.moved(self, displacement: [F64]) -> Ellipsoid fails Problem {
  if displacement.size != @dimension() or not vector.is_finite(displacement) {
    fail :invalid_displacement
  }

  if displacement.all(x => x == 0.0) { return self }

  center = List.filled_by(@center.size, i => @center[i] + displacement[i])
  assemble(center, @axes, @normals)
}

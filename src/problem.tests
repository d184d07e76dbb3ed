expect check_vectors([[1.0, 2.0], [3.0]], 2) fails :wrong_dimension(1)
expect check_vectors([[1.0], [2.0], [F64.nan()]], 1) fails :not_finite(2)
expect check_vectors([[-F64.infinity()]], 1) fails :not_finite(0)
expect "{Problem.not_finite(2)}" == "the vector at index 2 has a NaN or an infinity"

// The GNU C library's fma and erfc, which libm.c calls. Each call crosses into a sandboxed process,
// so each takes a whole list. A matrix is a flat list of its rows.

pub port Libm {
  // Adds column[i] * row[j] to the matrix's entry in row i and column j, with one rounding.
  add_products(edit matrix: [F64], column: [F64], row: [F64]) readonly
    require matrix.size == column.size * row.size

  // Multiplies a matrix by a vector, with one rounding for each term.
  multiply(matrix: [F64], vector: [F64]) readonly -> List<F64>
    require vector.size > 0 and matrix.size % vector.size == 0
    guarded claim result.size == matrix.size / vector.size

  // The complementary error function of each value.
  erfc(values: [F64]) readonly -> List<F64>
    guarded claim result.size == values.size
}

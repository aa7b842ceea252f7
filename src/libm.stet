// The GNU C library's fma and erfc, which libm.c calls. Each call crosses into a sandboxed process,
// so each takes a whole list. Copying those is much of the program's time, so a square matrix
// crosses as a triangle: just its entries above the diagonal, row by row.

pub port Libm {
  // Adds column[i] * row[j] to each entry (i, j) of a triangle, with one rounding.
  add_products(edit triangle: [F64], column: [F64], row: [F64]) readonly
    require column.size == row.size and triangle.size == row.size * (row.size - 1) / 2

  // Multiplies a matrix by a vector, with one rounding for each term. The matrix's diagonal is 0,
  // and each entry below it is `mirror` times the one above.
  multiply(triangle: [F64], mirror: F64, vector: [F64]) readonly -> List<F64>
    require triangle.size == vector.size * (vector.size - 1) / 2
    guarded claim result.size == vector.size

  // The complementary error function of each value.
  erfc(values: [F64]) readonly -> List<F64>
    guarded claim result.size == values.size
}

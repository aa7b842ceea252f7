// These tests call the real C library, in its sandbox.

test "products are added by row and column" {
  var matrix: List<F64> = [1.0, 2.0, 3.0, 4.0, 5.0, 6.0]
  Libm.add_products(edit matrix, [10.0, 100.0], [1.0, 2.0, 3.0])
  expect matrix == [11.0, 22.0, 33.0, 104.0, 205.0, 306.0]
}

test "a matrix is multiplied by a vector" {
  expect Libm.multiply([1.0, 2.0, 3.0, 4.0, 5.0, 6.0], [10.0, 1.0]) == [12.0, 34.0, 56.0]
  expect Libm.multiply([], [1.0]).is_empty()
}

// (1 + e)(1 - e) - 1 is -e², which is lost if the product is rounded before the sum.
test "a product isn't rounded before it's added" {
  e = F64.epsilon()
  var matrix: List<F64> = [-1.0]
  Libm.add_products(edit matrix, [1.0 + e], [1.0 - e])
  expect matrix == [-e * e]
  expect Libm.multiply([-1.0, 1.0 + e], [1.0, 1.0 - e]) == [-e * e]
}

test "erfc matches the tables, far into its tail" {
  results = Libm.erfc([0.0, 1.0, 10.0, 1e9])
  expect results[0] == 1.0 and results[3] == 0.0
  expect results[1].is_near(0.157299207050285, 1e-14)
  expect (results[2] / 2.08848758376254e-45).is_near(1.0, 1e-13)
  expect Libm.erfc([]).is_empty()
}

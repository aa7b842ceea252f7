// These tests call the real C library, in its sandbox.

test "products are added by row and column" {
  var triangle: List<F64> = [1.0, 2.0, 3.0]
  Libm.add_products(edit triangle, [10.0, 100.0, 1000.0], [1.0, 2.0, 3.0])
  expect triangle == [21.0, 32.0, 303.0]
}

test "a mirrored triangle is multiplied by a vector" {
  expect Libm.multiply([1.0, 2.0, 3.0], 1.0, [100.0, 10.0, 1.0]) == [12.0, 103.0, 230.0]
  expect Libm.multiply([1.0, 2.0, 3.0], -1.0, [100.0, 10.0, 1.0]) == [12.0, -97.0, -230.0]
  expect Libm.multiply([], 1.0, [5.0]) == [0.0]
}

// (1 + e)(1 - e) - 1 is -e², which is lost if the product is rounded before the sum.
test "a product isn't rounded before it's added" {
  e = F64.epsilon()
  var triangle: List<F64> = [-1.0]
  Libm.add_products(edit triangle, [1.0 + e, 0.0], [0.0, 1.0 - e])
  expect triangle == [-e * e]
  expect Libm.multiply([-1.0, 1.0 + e, 0.0], 1.0, [0.0, 1.0, 1.0 - e])[0] == -e * e
}

test "erfc matches the tables, far into its tail" {
  results = Libm.erfc([0.0, 1.0, 10.0, 1e9])
  expect results[0] == 1.0 and results[3] == 0.0
  expect results[1].is_near(0.157299207050285, 1e-14)
  expect (results[2] / 2.08848758376254e-45).is_near(1.0, 1e-13)
  expect Libm.erfc([]).is_empty()
}

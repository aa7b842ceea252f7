// The C side of libm.stet. With -fno-builtin, the compiler can't put its own code in place of the
// library's.
// cc: -fno-builtin -lm
#include <math.h>
#include "stet.h"

static F64List zeros(size_t size) {
  return (F64List){.data = stet_allocate(size * sizeof(double)), .size = size};
}

static void libm_add_products(F64List triangle, F64Slice column, F64Slice row) {
  double *entry = triangle.data;
  for (size_t i = 0; i < row.size; i++) {
    for (size_t j = i + 1; j < row.size; j++, entry++) *entry = fma(column.data[i], row.data[j], *entry);
  }
}

static F64List libm_multiply(F64Slice triangle, double mirror, F64Slice vector) {
  F64List product = zeros(vector.size);
  const double *entry = triangle.data;
  for (size_t i = 0; i < vector.size; i++) {
    double sum = product.data[i], mirrored = mirror * vector.data[i];
    for (size_t j = i + 1; j < vector.size; j++, entry++) {
      sum = fma(*entry, vector.data[j], sum);
      product.data[j] = fma(*entry, mirrored, product.data[j]);
    }
    product.data[i] = sum;
  }
  return product;
}

static F64List libm_erfc(F64Slice values) {
  F64List results = zeros(values.size);
  for (size_t i = 0; i < values.size; i++) results.data[i] = erfc(values.data[i]);
  return results;
}

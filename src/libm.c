// The C side of libm.stet. With -fno-builtin, the compiler can't put its own code in place of the
// library's.
// cc: -fno-builtin -lm
#include <math.h>
#include "stet.h"

static F64List zeros(size_t size) {
  return (F64List){.data = stet_allocate(size * sizeof(double)), .size = size};
}

static void libm_add_products(F64List matrix, F64Slice column, F64Slice row) {
  for (size_t i = 0; i < column.size; i++) {
    double *entries = matrix.data + i * row.size;
    for (size_t j = 0; j < row.size; j++) entries[j] = fma(column.data[i], row.data[j], entries[j]);
  }
}

static F64List libm_multiply(F64Slice matrix, F64Slice vector) {
  F64List product = zeros(matrix.size / vector.size);
  for (size_t i = 0; i < product.size; i++) {
    const double *entries = matrix.data + i * vector.size;
    double sum = 0;
    for (size_t j = 0; j < vector.size; j++) sum = fma(entries[j], vector.data[j], sum);
    product.data[i] = sum;
  }
  return product;
}

static F64List libm_erfc(F64Slice values) {
  F64List results = zeros(values.size);
  for (size_t i = 0; i < values.size; i++) results.data[i] = erfc(values.data[i]);
  return results;
}

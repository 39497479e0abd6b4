// What each pass of `find` keeps true, and why no group is lost when a pivot is used up.
part of groups

// Whether the bases of the first `done` rows cancel in a product.
spec fn is_clear(product: [Int], rows: [Row], done: Int) -> Bool {
  every r, row in rows {
    row.exponents.size == product.size
      and if r < done { dot(product, row.exponents, product.size) == 0 }
  }
}

spec fn are_clear_before(products: [Powers?], end: Int, rows: [Row], done: Int) -> Bool {
  every own, slot in products {
    if own < end and slot is some(product) { is_clear(product, rows, done) }
  }
}

// These two are the claims of `find`, as far as the first `done` rows go.
spec fn are_groups(products: [Powers?], rows: [Row], done: Int) -> Bool {
  every own, slot in products {
    if slot is some(product) {
      is_clear(product, rows, done) and is_own(product, own, products)
    }
  }
}

spec fn are_all(products: [Powers?], rows: [Row], done: Int) -> Bool {
  every other: Product {
    every own, slot in products {
      if is_clear(other.powers, rows, done) and ends_at(other.powers, own) { slot is not none }
    }
  }
}

proof fn clear_is_unitless(product: [Int], rows: [Row], dimensions: [Dimension]) {
  require rows.size == 4,
    is_scaled(rows[0].exponents, rows[0].scale, dimensions, :length),
    is_scaled(rows[1].exponents, rows[1].scale, dimensions, :mass),
    is_scaled(rows[2].exponents, rows[2].scale, dimensions, :time),
    is_scaled(rows[3].exponents, rows[3].scale, dimensions, :temperature)
  claim is_clear(product, rows, 4) == is_unitless(product, dimensions)

  cancellation.zero_dot_cancels(product, rows[0].exponents, rows[0].scale, dimensions, :length)
  cancellation.zero_dot_cancels(product, rows[1].exponents, rows[1].scale, dimensions, :mass)
  cancellation.zero_dot_cancels(product, rows[2].exponents, rows[2].scale, dimensions, :time)
  cancellation.zero_dot_cancels(product, rows[3].exponents, rows[3].scale, dimensions, :temperature)
}

// A power of `product`, over the power of `other` that takes quantity number `own` out of it.
spec fn without(product: [Int], other: [Int], own: Int) -> [Int] {
  require product.size == other.size, 0 <= own < product.size
  claim is_mix(result, 1, other[own], product, -product[own], other)

  range_list(0, product.size).map(i => other[own] * product[i] - product[own] * other[i])
}

// Taking out their last quantity leaves a shorter product, in which the same bases cancel. If the
// next base cancels in that too, it does in both of these or in neither.
proof fn take_out_last(product: [Int], other: [Int], own: Int, rows: [Row], at: Int) {
  require 0 <= at < rows.size, is_clear(product, rows, at), is_clear(other, rows, at)
  require ends_at(product, own), ends_at(other, own)

  spec rest = without(product, other, own)
  claim is_clear(rest, rows, at) and every i in own..rest.size { rest[i] == 0 }
  claim if is_clear(rest, rows, at + 1) {
    is_clear(product, rows, at + 1) == is_clear(other, rows, at + 1)
  }

  size = rest.size
  prove every r in 0..=at {
    dot(rest, rows[r].exponents, size)
      == other[own] * dot(product, rows[r].exponents, size)
        - product[own] * dot(other, rows[r].exponents, size)
  } by {
    cancellation.dot_is_linear(
      rest,
      1,
      other[own],
      product,
      -product[own],
      other,
      rows[r].exponents,
      size,
    )
  }
}

// If the next base cancels in each product before `end`, it does in all that's made from them.
proof fn short_products_cancel(
  product: [Int],
  products: [Powers?],
  end: Int,
  rows: [Row],
  at: Int,
) {
  require 0 <= at < rows.size, 0 <= end <= products.size, end <= product.size
  require are_groups(products, rows, at),
    are_all(products, rows, at),
    are_clear_before(products, end, rows, at + 1)
  require is_clear(product, rows, at), every i in end..product.size { product[i] == 0 }
  claim is_clear(product, rows, at + 1)
  decreases end

  if end == 0 { return }
  if product[end - 1] == 0 {
    short_products_cancel(product, products, end - 1, rows, at)
  } else if products[end - 1] is some(other) {
    take_out_last(product, other, end - 1, rows, at)
    short_products_cancel(without(product, other, end - 1), products, end - 1, rows, at)
  }
}

// So the quantity whose product is the pivot can't be made from the earlier ones.
proof fn pivot_never_cancels(
  product: [Int],
  products: [Powers?],
  first: Int,
  pivot: Powers,
  rows: [Row],
  at: Int,
) {
  require 0 <= at < rows.size, 0 <= first < products.size, products[first] == pivot
  require are_groups(products, rows, at),
    are_all(products, rows, at),
    are_clear_before(products, first, rows, at + 1)
  require not is_clear(pivot, rows, at + 1), is_clear(product, rows, at + 1)
  claim not ends_at(product, first)

  if ends_at(product, first) {
    take_out_last(product, pivot, first, rows, at)
    short_products_cancel(without(product, pivot, first), products, first, rows, at)
  }
}

// Why a binary search finds the first day on which the band reaches a setback.
part of forecast

// The days on which the band is clear of a setback are one unbroken run.
proof fn clear_between(forecast: Forecast, setback: Distance, first: Int, day: Int, last: Int) {
  require first <= day <= last
  require not forecast.edge_reaches(setback, first), not forecast.edge_reaches(setback, last)

  claim not forecast.edge_reaches(setback, day)

  if first < day < last {
    line = forecast.line
    band = forecast.band
    u1 = band.exact_offset(first)
    u2 = band.exact_offset(last)
    g1 = line.exact_gap(setback, first)
    g2 = line.exact_gap(setback, last)
    a = last - day
    b = day - first
    g = line.exact_gap(setback, day)
    u = band.exact_offset(day)
    cone_is_convex(band.divisor, band.scatter.value(), band.waist, g1, u1, g2, u2, a, b, g, u)
  }
}

// If two points are inside the cone `q * g² > k * (c + u²)`, so is their mean with weights a and b.
proof fn cone_is_convex(
  q: Int,
  k: Int,
  c: Int,
  g1: Int,
  u1: Int,
  g2: Int,
  u2: Int,
  a: Int,
  b: Int,
  g: Int,
  u: Int,
) {
  require q > 0, k >= 0, c >= 0, a > 0, b > 0
  require is_in_cone(q, k, c, g1, u1), is_in_cone(q, k, c, g2, u2)
  require (a + b) * g == a * g1 + b * g2, (a + b) * u == a * u1 + b * u2

  claim is_in_cone(q, k, c, g, u)

  cross_term(q, k, c, g1, u1, g2, u2)
  w = a + b
  e1 = q * g1 * g1 - k * (c + u1 * u1)
  e2 = q * g2 * g2 - k * (c + u2 * u2)
  cross = q * g1 * g2 - k * (c + u1 * u2)
  e = q * g * g - k * (c + u * u)
  prove w * w * e == a * a * e1 + b * b * e2 + 2 * a * b * cross
  prove a * a * e1 > 0
  prove b * b * e2 > 0
  prove a * b * cross >= 0
}

// This is the Cauchy-Schwarz inequality.
proof fn cross_term(q: Int, k: Int, c: Int, g1: Int, u1: Int, g2: Int, u2: Int) {
  require q > 0, k >= 0, c >= 0
  require is_in_cone(q, k, c, g1, u1), is_in_cone(q, k, c, g2, u2)

  claim q * g1 * g2 >= k * (c + u1 * u2)

  r1 = k * (c + u1 * u1)
  r2 = k * (c + u2 * u2)
  left = q * g1 * g2
  right = k * (c + u1 * u2)
  prove r1 >= 0 and r2 >= 0
  product_grows(r1, r2, q * g1 * g1, q * g2 * g2)
  d = k * (u1 - u2)

  // So right² is at most r1 * r2, which is at most left².
  prove r1 * r2 - right * right == c * (d * d)
  prove c * (d * d) >= 0
  smaller_square(right, left)
}

proof fn smaller_square(x: Int, y: Int) {
  require y > 0, x * x <= y * y

  claim x <= y
}

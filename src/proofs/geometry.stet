// Shows that no detour is a shortcut, although distances are floats. The argument itself is made in
// whole millimetres.
part of geometry

pub proof fn no_shortcut(from: Point, via: Point, to: Point) {
  claim from.metres_to(to) <= from.metres_to(via) + via.metres_to(to) + 0.01

  (first, second) = (millimetres_over(from.metres_to(via)), millimetres_over(via.metres_to(to)))
  squares_bound(from.square_to(via), first)
  squares_bound(via.square_to(to), second)
  no_shortcut_in_squares(from, via, to, first, second)
  roots_bound(from.square_to(to), first + second)
  back_to_metres(from.metres_to(via), via.metres_to(to), from.metres_to(to), first, second)
}

type Millimetres = Int where 0 <= it <= 400_000_000_000

spec fn is_just_over(millimetres: Millimetres, metres: F64) -> Bool {
  0.0 <= metres <= max_metres and metres * 1000.0 + 0.5 <= F64(millimetres) <= metres * 1000.0 + 3.0
}

spec fn millimetres_over(metres: F64) -> Millimetres {
  require 0.0 <= metres <= max_metres
  claim is_just_over(result, metres)

  (metres * 1000.0 + 2.0).to_int_clamped(0, 400_000_000_000)
}

proof fn squares_bound(square: SquareMetres, millimetres: Millimetres) {
  require is_just_over(millimetres, root(square))
  claim square * 1_000_000 <= millimetres * millimetres
}

proof fn roots_bound(square: SquareMetres, millimetres: Int) {
  require 0 <= millimetres <= 800_000_000_000, square * 1_000_000 <= millimetres * millimetres
  claim root(square) * 1000.0 <= F64(millimetres) + 0.5
}

proof fn back_to_metres(
  one: F64,
  other: F64,
  direct: F64,
  first: Millimetres,
  second: Millimetres,
) {
  require is_just_over(first, one), is_just_over(second, other)
  require 0.0 <= direct <= max_metres, direct * 1000.0 <= F64(first + second) + 0.5
  claim direct <= one + other + 0.01
}

proof fn no_shortcut_in_squares(from: Point, via: Point, to: Point, first: Int, second: Int) {
  require first >= 0, from.square_to(via) * 1_000_000 <= first * first
  require second >= 0, via.square_to(to) * 1_000_000 <= second * second
  claim from.square_to(to) * 1_000_000 <= (first + second) * (first + second)

  adds_vectors(via.x - from.x, via.y - from.y, to.x - via.x, to.y - via.y, first, second)
}

// The vectors are (a, b) and (c, d), and the steps are the Cauchy-Schwarz inequality.
proof fn adds_vectors(a: Int, b: Int, c: Int, d: Int, first: Int, second: Int) {
  require first >= 0, (a * a + b * b) * 1_000_000 <= first * first
  require second >= 0, (c * c + d * d) * 1_000_000 <= second * second
  claim ((a + c) * (a + c) + (b + d) * (b + d)) * 1_000_000 <= (first + second) * (first + second)

  // The two sides differ by the square of a * d - b * c.
  prove (a * c + b * d) * (a * c + b * d) <= (a * a + b * b) * (c * c + d * d)

  orders_products(
    (a * a + b * b) * 1_000_000,
    first * first,
    (c * c + d * d) * 1_000_000,
    second * second,
  )
  orders_roots((a * c + b * d) * 1_000_000, first * second)
}

proof fn orders_products(a: Int, b: Int, c: Int, d: Int) {
  require 0 <= a <= b, 0 <= c <= d
  claim a * c <= b * d
}

proof fn orders_roots(a: Int, b: Int) {
  require b >= 0, a * a <= b * b
  claim a <= b
}

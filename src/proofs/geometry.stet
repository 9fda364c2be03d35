// Why `Segment.line` tells lines apart exactly.

part of geometry

// The point solves the equation of the line that has this key.
spec fn solves(point: Point, key: (Int, Int, i128)) -> Bool {
  key.0 * point.y - key.1 * point.x == key.2
}

proof fn key_is_an_equation(segment: Segment, point: Point) {
  claim is_in_line(point, segment) == solves(point, segment.line())

  (run, rise) = segment.span()
  (key, divisor) = (segment.line(), run.gcd(rise))
  prove run * (point.y - segment.start.y) - rise * (point.x - segment.start.x)
    == divisor * (key.0 * point.y - key.1 * point.x - key.2)
}

// Euclid's algorithm, for a common divisor of a and b that's also a * x + b * y.
spec data Bezout { divisor: Int, x: Int, y: Int, a_parts: Int, b_parts: Int }

spec fn bezout(a: Int, b: Int) -> Bezout {
  claim result.divisor == a * result.x + b * result.y
  claim a == result.divisor * result.a_parts and b == result.divisor * result.b_parts
  claim result.divisor >= 0
  decreases max(b, -b)

  if b == 0 {
    sign = if a < 0 { -1 } else { 1 }
    return Bezout { divisor: a * sign, x: sign, y: 0, a_parts: sign, b_parts: 0 }
  }

  rest = bezout(b, a % b)
  Bezout {
    divisor: rest.divisor,
    x: rest.y,
    y: rest.x - (a / b) * rest.y,
    a_parts: (a / b) * rest.a_parts + rest.b_parts,
    b_parts: rest.a_parts,
  }
}

proof fn gcd_is_bezout(a: Int, b: Int) {
  require -(1 << 32) <= a <= 1 << 32, -(1 << 32) <= b <= 1 << 32, a != 0 or b != 0
  claim (a / a.gcd(b)) * bezout(a, b).x + (b / a.gcd(b)) * bezout(a, b).y == 1

  found = bezout(a, b)
  g = a.gcd(b)

  // Each of the two divisors divides the other, so they're equal.
  prove g % found.divisor == 0 and found.divisor == g * ((a / g) * found.x + (b / g) * found.y)
}

// Two steps in lowest terms that point the same way are equal.
proof fn lowest_terms_agree(a: Int, b: Int, x: Int, y: Int, c: Int, d: Int, u: Int, v: Int) {
  require a * x + b * y == 1, c * u + d * v == 1, a * d == b * c
  require a > 0 or (a == 0 and b > 0), c > 0 or (c == 0 and d > 0)
  claim a == c and b == d

  k = c * x + d * y

  // The second step is k times the first, and k divides 1.
  prove c == k * a and d == k * b and k * (a * u + b * v) == 1
  prove k == 1
}

proof fn one_key_for_each_line(a: Segment, b: Segment) {
  require solves(b.start, a.line()), solves(b.end, a.line())
  claim a.line() == b.line()

  (p, q) = a.span()
  (r, s) = b.span()
  gcd_is_bezout(p, q)
  gcd_is_bezout(r, s)
  (ka, kb) = (a.line(), b.line())
  prove r.gcd(s) * (ka.0 * kb.1 - ka.1 * kb.0) == 0
  lowest_terms_agree(
    ka.0,
    ka.1,
    bezout(p, q).x,
    bezout(p, q).y,
    kb.0,
    kb.1,
    bezout(r, s).x,
    bezout(r, s).y,
  )
}

proof fn keys_tell_lines_apart(a: Segment, b: Segment) {
  claim share_a_line(a, b) == (a.line() == b.line())

  key_is_an_equation(b, b.end)
  if share_a_line(a, b) { one_key_for_each_line(a, b) }
}

proof fn stays_on_its_line(run: Segment, on_line: [Segment]) {
  require on_line.size > 0, every segment in on_line { segment.line() == on_line[0].line() }
  require is_covered(run, on_line)
  claim run.line() == on_line[0].line()

  one_key_for_each_line(on_line[0], run)
}

// Along a line, its points are in ascending order.
pub proof fn lies_between_the_ends(point: Point, segment: Segment) {
  claim lies_on(point, segment)
    == (is_in_line(point, segment) and segment.start <= point <= segment.end)
}

pub proof fn lines_share_their_points(a: Segment, b: Segment, point: Point) {
  require share_a_line(a, b)
  claim is_in_line(point, a) == is_in_line(point, b)

  keys_tell_lines_apart(a, b)
  key_is_an_equation(a, point)
}

pub proof fn lines_are_shared_alike(a: Segment, b: Segment, c: Segment) {
  require share_a_line(a, b)
  claim share_a_line(b, a)
    and share_a_line(a, c) == share_a_line(b, c)
    and share_a_line(c, a) == share_a_line(c, b)

  keys_tell_lines_apart(a, b)
  keys_tell_lines_apart(a, c)
}

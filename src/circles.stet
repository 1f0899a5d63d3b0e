// Distances as seen from above. They're compared by their squares, so that nothing is rounded.

// Whether the point (x, y) is no further than `radius` from (0, 0).
pub fn is_no_further_than(x: Int, y: Int, radius: Int) -> Bool {
  claim result == is_in_or_on_circle(x, y, radius)

  radius >= 0 and square(x) + square(y) <= square(radius)
}

fn square(n: Int) -> i128 { i128(n) * i128(n) }

pub spec fn is_in_or_on_circle(x: Int, y: Int, radius: Int) -> Bool {
  radius >= 0 and x * x + y * y <= radius * radius
}

pub spec fn is_strictly_in_circle(x: Int, y: Int, radius: Int) -> Bool {
  radius >= 0 and x * x + y * y < radius * radius
}

// Two moves in a row go no further than their lengths add up to.
pub proof fn distances_add(x: Int, y: Int, radius: Int, dx: Int, dy: Int, more: Int) {
  require is_in_or_on_circle(x, y, radius) and is_in_or_on_circle(dx, dy, more)
  claim is_in_or_on_circle(x + dx, y + dy, radius + more)
  claim if is_strictly_in_circle(x, y, radius) {
    is_strictly_in_circle(x + dx, y + dy, radius + more)
  }

  (dot, cross) = (x * dx + y * dy, x * dy - y * dx)

  // So `dot` is at most the product of the two lengths.
  prove dot * dot + cross * cross == (x * x + y * y) * (dx * dx + dy * dy)
  product_grows(x * x + y * y, dx * dx + dy * dy, radius * radius, more * more)
  squares_keep_order(dot, radius * more)
}

proof fn squares_keep_order(a: Int, b: Int) {
  require b >= 0 and a * a <= b * b
  claim a <= b
}

pub proof fn circles_scale(x: Int, y: Int, radius: Int, factor: Int) {
  require factor > 0
  claim is_in_or_on_circle(x, y, radius)
    == is_in_or_on_circle(x * factor, y * factor, radius * factor)
  claim is_strictly_in_circle(x, y, radius)
    == is_strictly_in_circle(x * factor, y * factor, radius * factor)
}

pub proof fn circles_widen(x: Int, y: Int, radius: Int, wider: Int) {
  require radius <= wider
  claim if is_in_or_on_circle(x, y, radius) { is_in_or_on_circle(x, y, wider) }
  claim if is_strictly_in_circle(x, y, radius) { is_strictly_in_circle(x, y, wider) }
}

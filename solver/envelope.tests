import random

fn check_near(found: [Column], expected: [Column]) {
  expect found.size == expected.size
  for j, column in found { expect qr.distance(column, expected[j]) < 1e-13 }
}

test "a matrix that covers the other is their envelope" {
  wide: List<Column> = [[1.0, -0.6], [-0.6, 1.0]]
  narrow: List<Column> = [[0.5, -0.4], [-0.4, 0.4]]
  check_near(of(wide, narrow), wide)
  check_near(of(narrow, wide), wide)
  expect of(wide, wide) == wide and of([], []) == []
}

test "the diagonal stays as it is when the sides only differ in separate variances" {
  check_near(of([[1.0, 0.3], [0.3, 0.5]], [[0.2, 0.3], [0.3, 1.0]]), [[1.0, 0.3], [0.3, 1.0]])
}

test "opposite correlations raise the diagonal" {
  check_near(of([[1.0, 0.9], [0.9, 1.0]], [[1.0, -0.9], [-0.9, 1.0]]), [[1.9, 0.0], [0.0, 1.9]])
}

fn add_square(edit matrix: [Column], factor: F64, axis: [F64]) {
  for j, x in axis { qr.add_multiple(edit matrix[j], factor * x, axis) }
}

test "along each axis of their difference, the envelope has the wider side" (seed: u32) {
  var rng = random.new(seed)
  count = rng.between(1, 12)
  var a = List.filled(count, List.filled(count, 0.0))
  for _ in 0..rng.below(count) { add_square(edit a, 0.01, a.map(_ => rng.normal())) }

  // The columns of a reflection are perpendicular.
  normal = a.map(_ => rng.normal())
  var b = copy a, expected = copy a
  for j, x in normal {
    var axis = normal.map(y => -2.0 * x * y / math.dot(normal, normal))
    axis[j] += 1.0
    gap = [0.0, 0.5, rng.float(), 10.0.pow(-16.0 * rng.float())][rng.below(4)]
    if rng.chance(0.5) { add_square(edit a, gap, axis) } else { add_square(edit b, gap, axis) }
    add_square(edit expected, gap, axis)
  }

  check_near(of(a, b), expected)
}

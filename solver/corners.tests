import ./descent { Descent }
import ./problem { Options }

fn decay(p: [F64], i: Int) -> F64 {
  p[0] * (-p[1] * F64(i)).exp() - [10.1, 6.0, 3.7, 2.2, 1.4][i]
}

test "accurate differences rule a corner out, with no more calls of the model" {
  start = [1.0, 1.0]
  options = Options { max_iterations: each(0, 3, 1000) }
  task = Problem.new(5, start, options, :estimated)
  var search = Descent.new(task, start, decay, (_, _, edit _slopes) => {})
  _ = search.run(task, options, decay, (_, _, edit _slopes) => {})
  expect sides_at(task, search.point, search.linear, (_, _) => panic("it was called")).size == 1
}

test "a smooth fit with accurate differences stops with no more calls of the model" {
  task = Problem.new(5, [1.0, 1.0], Options {}, :estimated)
  var search = Descent.new(task, [1.0, 1.0], decay, (_, _, edit _slopes) => {})
  _ = search.run(task, Options {}, decay, (_, _, edit _slopes) => {})
  again = search.run(task, Options {}, (_, _) => panic("it was called"), (_, _, edit _slopes) => {})
  expect again == :within_tolerance
}

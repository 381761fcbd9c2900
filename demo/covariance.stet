// The covariance matrix in README.md: a sensor's offset and gain, and the error of a prediction.

import leastsq { Options }

data Reading { x: F64, y: F64 }

fn line(p: [F64], reading: Reading) -> F64 { p[0] + p[1] * reading.x - reading.y }

fn main() {
  ys = [1.1, 2.9, 5.2, 6.8, 9.1, 10.9]
  readings = List.filled_by(ys.size, i => Reading { x: F64(i), y: ys[i] })
  fit = leastsq.fit(readings, [0.0, 0.0], line)

  matrix = fit.covariance(readings, line, Options {})
  for row in matrix { Console.print(row.map(entry => entry.to_fixed(5)).join(" ")) }

  variance = matrix[0][0] + 2.0 * 3.0 * matrix[0][1] + 3.0 * 3.0 * matrix[1][1]
  Console.print("Error of the line at 3: {variance.sqrt().to_fixed(4)}")
}

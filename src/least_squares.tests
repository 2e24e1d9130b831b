import random

fn solved(rows: [List<F64>]) -> Text {
  solve(copy rows, rows[0].size - 1).map(value => value.to_fixed(6)).join(" ")
}

test "equations with a positive solution are solved exactly" {
  expect solved([[2.0, 1.0, 7.0], [1.0, 3.0, 11.0]]) == "2.000000 3.000000"
}

test "equations that disagree are averaged" {
  expect solved([[1.0, 2.0], [1.0, 4.0]]) == "3.000000"
}

test "a value that would be negative is 0, and the others make up for it" {
  expect solved([[1.0, 1.0, 1.0], [1.0, 0.0, 3.0]]) == "2.000000 0.000000"
}

test "empty and repeated columns do no harm" {
  expect solved([[0.0, 2.0, 2.0, 6.0]]) == "0.000000 3.000000 0.000000"
}

// The first row says that the second value is at most the first.
test "a limit holds, and the other rows still count, however much it weighs" {
  weight = each(1e6, 1e14)
  rows: List<List<F64>> = [[-weight, weight, 1.0, 0.0], [1.0, 0.0, 0.0, 2.0], [0.0, 1.0, 0.0, 4.0]]
  expect solve(rows, 3, slacks: 1)[..2].map(value => value.to_fixed(6)) == ["3.000000", "3.000000"]
}

// The problem is convex, so a point with no way downhill is the best one.
test "no value can be changed for the better" {
  var rng = random.new(1)
  for _ in 0..500 {
    unknowns = Size(1 + rng.below(8))
    var rows = List<List<F64>>()
    for _ in 0..=rng.below(8) {
      rows.push(List.filled_by(unknowns + 1, _ => F64(rng.below(9) - 3)))
    }

    values = solve(rows, unknowns)
    for column, value in values {
      var slope = 0.0
      for row in rows {
        var error = -row[unknowns]
        for at, other in values { error += row[at] * other }
        slope += row[column] * error
      }

      expect value >= 0.0 and slope > -1e-6
      expect value == 0.0 or slope < 1e-6
    }
  }
}

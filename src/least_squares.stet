// Nonnegative least squares, by Lawson and Hanson's active set method.

// A column counts as a combination of others if no more than this share of it is left over.
const dependence = 1e-12

// A column is only worth using if it takes more than this share off the right side.
const least_gain = 1e-10

// The method takes little more than a round for each column. The limit is there because rounding
// errors could make it cycle.
const rounds_per_column = 5

// Each row has a coefficient for every unknown, and then its right side. The rows are rotated,
// which changes no distance, so that the columns in `used` form an upper triangle in that order.
type System { rows: List<List<F64>>, unknowns: Size, used: List<Int> = [] }

// Returns the values, none of them negative, that come closest to satisfying every row. A row is a
// coefficient for each unknown, followed by the right side.
//
// The last unknowns may be `slacks`, one for each of the first rows, whose right sides are 0. Those
// are in use from the start, so that however much their rows weigh, they hide no column's gain.
pub fn solve(take rows: List<List<F64>>, unknowns: Size, slacks: Size = 0) -> List<F64> {
  require rows.all(row => row.size == unknowns + 1) and slacks <= min(unknowns, rows.size)

  used = List.filled_by(slacks, at => unknowns - slacks + at)
  var system = System { rows, unknowns, used }, values = List.filled(unknowns, 0.0)
  lengths = List.filled_by(unknowns + 1, column => system.leftover(column, column).sqrt())
  for _ in 0..rounds_per_column * unknowns {
    system.used.push(system.most_useful_column(lengths) else break)
    system.triangulate()
    system.approach_solution(edit values)
  }

  values
}

// The dot product of the parts of two columns that the used columns can't account for.
fn System.leftover(self, first: Int, second: Int) -> F64 {
  var total = 0.0
  for row in @rows[@used.size..] { total += row[first] * row[second] }
  total
}

fn System.most_useful_column(self, lengths: [F64]) -> Int? {
  var best: Int? = none, best_gain = least_gain * lengths[@unknowns]
  for column in 0..@unknowns {
    length = @leftover(column, column).sqrt()
    if length <= dependence * lengths[column] { continue }

    gain = @leftover(column, @unknowns) / length
    if gain > best_gain {
      best = column
      best_gain = gain
    }
  }

  best
}

// Clears what's below the diagonal of the used columns, by Givens rotations.
fn System.triangulate(edit self) {
  for diagonal, column in @used {
    for below in diagonal + 1..@rows.size {
      if @rows[below][column] == 0.0 { continue }
      @rows.edit_two(diagonal, below, (upper, lower) => rotate(edit upper, edit lower, column))
    }
  }
}

fn rotate(edit upper: List<F64>, edit lower: List<F64>, column: Int) {
  length = upper[column].hypot(lower[column])
  cosine = upper[column] / length
  sine = lower[column] / length
  for at in 0..upper.size {
    rotated = cosine * upper[at] + sine * lower[at]
    lower[at] = cosine * lower[at] - sine * upper[at]
    upper[at] = rotated
  }

  lower[column] = 0.0
}

// The best values for the used columns if they were allowed to be negative.
fn System.unconstrained_solution(self) -> List<F64> {
  var values = List.filled(@unknowns, 0.0)
  for diagonal, column in reverse @used {
    row = @rows[diagonal]
    var rest = row[@unknowns]
    for later in @used[diagonal + 1..] { rest -= row[later] * values[later] }
    values[column] = rest / row[column]
  }

  values
}

// Moves the values toward the unconstrained solution. Whenever one reaches 0 on the way, its column
// is dropped, and the rest head for the solution without it.
fn System.approach_solution(edit self, edit values: List<F64>) {
  loop {
    goal = @unconstrained_solution()
    negative = @used.filter(column => goal[column] < 0.0)
    blocker = negative.min_by(column => share_before_zero(values[column], goal[column])) else {
      values = goal
      return
    }

    share = share_before_zero(values[blocker], goal[blocker])
    for column in @used {
      values[column] = max(values[column] + share * (goal[column] - values[column]), 0.0)
    }

    values[blocker] = 0.0
    @used.retain(column => column != blocker)
    @triangulate()
  }
}

fn share_before_zero(from: F64, to: F64) -> F64 { from / (from - to) }

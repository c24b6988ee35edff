// The single undivided solution, as a textbook gives it: form the dense normal equations, and
// invert them. It shares no code with the program.
import ./network { Network, Observation }

pub data Undivided { heights: List<F64>, inverse: List<List<F64>> }

pub fn undivided(network: Network) -> Undivided {
  size = network.marks.size
  var normal = List.filled(size, List.filled(size, 0.0)), right = List.filled(size, 0.0)
  for each in network.observations {
    for (row, row_sign) in [(each.from, -1.0), (each.to, 1.0)] {
      if network.marks[row].fixed_height is not none { continue }
      right[row] += row_sign * each.weight * each.difference
      for (column, column_sign) in [(each.from, -1.0), (each.to, 1.0)] {
        term = row_sign * column_sign * each.weight
        match network.marks[column].fixed_height {
          some(height) => right[row] -= term * height
          none => normal[row][column] += term
        }
      }
    }
  }

  // A benchmark's row just says what its height is.
  for row, mark in network.marks {
    if mark.fixed_height is some(height) {
      normal[row][row] = 1.0
      right[row] = height
    }
  }

  var inverse = inverted(normal), heights = List.filled(size, 0.0)
  for row, mark in network.marks {
    for column in 0..size { heights[row] += inverse[row][column] * right[column] }
    if mark.fixed_height is not none { inverse[row][row] = 0.0 }
  }

  Undivided { heights, inverse }
}

// The cofactor of the adjusted difference between two marks.
pub fn Undivided.cofactor(self, a: Size, b: Size) -> F64 {
  @inverse[a][a] + @inverse[b][b] - 2.0 * @inverse[a][b]
}

// Gauss-Jordan elimination in place. A positive definite matrix needs no pivoting.
fn inverted(take matrix: List<List<F64>>) -> List<List<F64>> {
  for pivot in 0..matrix.size {
    scale = replace(edit matrix[pivot][pivot], 1.0)
    for edit entry in matrix[pivot] { entry /= scale }
    for row in 0..matrix.size {
      if row == pivot { continue }
      factor = replace(edit matrix[row][pivot], 0.0)
      for column in 0..matrix.size { matrix[row][column] -= factor * matrix[pivot][column] }
    }
  }

  matrix
}

// The marks that a walk from the benchmarks gets to.
pub fn walked(network: Network) -> Set<Size> {
  var found = Set<Size>()
  for at, mark in network.marks {
    if mark.fixed_height is not none { found.add(at) }
  }

  for _ in network.marks {
    for each in network.observations {
      if found.has(each.from) or found.has(each.to) { found.extend([each.from, each.to]) }
    }
  }

  found
}

pub fn without(network: Network, lines: [Size]) -> Network {
  Network { ..network, observations: network.observations.filter(each => not lines.has(each.line)) }
}

// Whether some mark has no route to a benchmark but by one of these lines.
pub fn is_only_route(network: Network, lines: [Size]) -> Bool {
  walked(without(network, lines)).size < walked(network).size
}

// The lines of all the observations between the same two marks as this one.
pub fn section(network: Network, observation: Observation) -> List<Size> {
  ends = [observation.from, observation.to]
  network.observations
    .filter(each => ends.has(each.from) and ends.has(each.to))
    .map(each => each.line)
}

// `lines` are those of the rejected observations and the suspects.
pub fn is_doubtful(network: Network, lines: [Size], mark: Size) -> Bool {
  if network.marks[mark].fixed_height is none {
    return not walked(without(network, lines)).has(mark)
  }

  own = network.observations.filter(each => each.from == mark or each.to == mark)
  own.all(each => lines.has(each.line))
    and network.marks.count(each => each.fixed_height is not none) != 1
}

// The suspects of rejecting that line from `network`.
pub fn suspects(network: Network, line: Size) -> List<Size> {
  rest = without(network, [line])
  rest.observations
    .filter(each => {
      (is_only_route(rest, [each.line]) and not is_only_route(network, [each.line]))
        or (is_only_route(rest, section(rest, each))
          and not is_only_route(network, section(network, each)))
    })
    .map(each => each.line)
}

pub data Rejected { line: Size, standardized: F64, suspects: List<Size> }

// Rejects as the surveyor would by hand, until there's nothing left to reject. Sigma is given, and
// so Baarda's limit is 3.29.
pub fn rejected(whole: Network, sigma: F64, limit: F64) -> List<Rejected> {
  var network = copy whole, found = List<Rejected>()
  loop {
    solved = undivided(network)
    beyond = network.observations.filter_map(each => {
      cofactor = 1.0 / each.weight - solved.cofactor(each.from, each.to)
      if cofactor * each.weight < 1e-9 { return none }
      residual = solved.heights[each.to] - solved.heights[each.from] - each.difference
      standardized = residual / (sigma * cofactor.sqrt())
      if standardized.abs() > max(limit, 3.2905267) { (each.line, standardized) } else { none }
    })

    largest = beyond.map(each => each.1.abs()).max() else return found
    (line, standardized) = beyond.first_where(each => largest - each.1.abs() <= largest / 1e6)
      else panic("the largest ties with itself")
    found.push(Rejected { line, standardized, suspects: suspects(network, line) })
    network = without(network, [line])
  }
}

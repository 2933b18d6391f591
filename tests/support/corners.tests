// A slow, plain way to find where a linear function of the odds can peak, for the tests to compare
// with. It shares nothing with the solver, and is only for small numbers.

// Returns the shares of all the odds that are fixed by setting some chances, or some of the planes,
// to zero. A linear function peaks at one of them on any region that those planes bound.
pub fn corners(option_count: Size, planes: [List<Int>]) -> List<List<Int>> {
  sides = List.filled_by(option_count, side => List.filled_by(option_count, at => Int(at == side)))
  var found = Set<List<Int>>()
  for rows in choices(sides + copy planes, option_count - 1) {
    // By Cramer's rule, these cofactors are on all of the chosen planes.
    shares = List.filled_by(option_count, column => cofactor(rows, column))
    if shares.all(share => share == 0) { continue }
    if shares.all(share => share >= 0) { found.add(shares) }
    if shares.all(share => share <= 0) { found.add(shares.map(share => -share)) }
  }

  found.keys()
}

pub fn dot(a: [Int], b: [Int]) -> Int { List.filled_by(a.size, at => a[at] * b[at]).sum() }

fn choices(rows: [List<Int>], count: Int) -> List<List<List<Int>>> {
  if count == 0 { return [[]] }
  var all = List<List<List<Int>>>()
  for at, row in rows {
    for rest in choices(rows[at + 1..], count - 1) { all.push(rest + [row]) }
  }

  all
}

fn cofactor(rows: [List<Int>], column: Size) -> Int {
  minor = rows.map(row => copy row[..column] + copy row[column + 1..])
  if column % 2 == 0 { determinant(minor) } else { -determinant(minor) }
}

fn determinant(rows: [List<Int>]) -> Int {
  first = rows.first() else return 1
  dot(first, List.filled_by(first.size, column => cofactor(rows[1..], column)))
}

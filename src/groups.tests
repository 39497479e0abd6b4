import ./samples

fn found(dimensions: [Dimension]) -> List<Powers>? { (try find(dimensions)).filter_map(it => it) }

fn groups_of(names: [Str]) -> List<Powers>? {
  sample = samples.aerodynamics()
  found(names.map(name => sample.quantity(name).unit.measure.dimension))
}

test "the classic groups are found" {
  expect groups_of(["viscosity", "density", "speed", "chord"]) == [[-1, 1, 1, 1]]
  expect groups_of(["density", "speed", "chord", "drag", "angle"])
    == [[-1, -2, -2, 1, 0], [0, 0, 0, 0, 1]]
  expect groups_of(["air", "chord", "rise"]) == [[-1, 0, 1]]
  expect groups_of(["density", "speed", "chord"]) == [] and groups_of([]) == []
}

fn of(top: Int, bottom: Int) -> Fraction { fraction.ratio(top, bottom) else panic("it fits") }

test "fractional dimensions cancel exactly, or not at all" {
  expect found([Dimension { length: of(1, 3) }, Dimension { length: of(-1, 2) }]) == [[3, 2]]
  expect found([Dimension { length: of(1, 3) }, Dimension { length: of(333, 1000) }])
    == [[-999, 1000]]
  expect found([Dimension { length: of(1, 1_000_000) }, Dimension { length: of(1_000_000, 1) }])
    is none
}

// A dimension's exponents in sixths. Few values make dependent dimensions likely.
type Sixths = Int where it is -12 | -6 | -3 | 0 | 2 | 6
type Drawn = List<[Sixths; 4]> where it.size <= 8

fn determinant(rows: [List<Int>]) -> Int {
  if rows.is_empty() { return 1 }
  var total = 0
  for i, entry in rows[0] {
    minor = rows[1..].map(row => row[..i] + row[i + 1..])
    total += entry * determinant(minor) * if i % 2 == 0 { 1 } else { -1 }
  }

  total
}

// The positions of the bits that are set in `mask`.
fn chosen(mask: Int) -> List<Int> {
  List.filled_by(8, i => i).filter(i => ((mask >> i) & 1) == 1)
}

// The size of the largest square part that has a determinant.
fn rank(drawn: Drawn) -> Int {
  var largest = 0
  for row_mask in 0..(1 << drawn.size) {
    for column_mask in 0..16 {
      (rows, columns) = (chosen(row_mask), chosen(column_mask))
      if rows.size != columns.size or rows.size <= largest { continue }
      if determinant(rows.map(r => columns.map(c => Int(drawn[r][c])))) != 0 { largest = rows.size }
    }
  }

  largest
}

test "groups cancel, are independent and leave none out" (drawn: Drawn) {
  dimensions = drawn.map(it => Dimension {
    length: of(it[0], 6),
    mass: of(it[1], 6),
    time: of(it[2], 6),
    temperature: of(it[3], 6),
  })

  groups = found(dimensions) else panic("these exponents are small")
  expect groups.size == drawn.size - rank(drawn)
  for group in groups {
    for base in 0..4 {
      expect List.filled_by(drawn.size, i => group[i] * drawn[i][base]).sum() == 0
    }

    own = group.find_last_where(power => power != 0) else panic("a group has a quantity")
    expect group[own] > 0 and groups.count(other => other[own] != 0) == 1
  }
}

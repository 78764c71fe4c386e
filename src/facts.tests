const lo = linear.symbol(0)
const hi = linear.symbol(1)
const mid = linear.symbol(2)

test "the middle of a range is inside it" {
  var known = Facts {}.given(hi.minus(lo).offset(-1))
  known.add(lo.plus(hi).minus(mid.times(2)))
  known.add(mid.times(2).offset(1).minus(lo.plus(hi)))
  expect known.entails(hi.minus(mid).offset(-1))
  expect known.floor(mid.minus(lo)) == 0
  expect known.ceiling(mid) is none
  expect known.given(mid.minus(hi)).is_impossible()
  expect known.cases[0].limits(mid.minus(lo), symbol => symbol < 2)[0]
    == [Limit { sum: hi.minus(lo), divisor: 2 }]
}

test "too many cases are blended, and keep what they share" {
  var known = Facts {}
  known.equate(lo, linear.number(0))
  for symbol in 1..=12 {
    var same = copy known, more = copy known
    same.equate(linear.symbol(symbol), linear.symbol(symbol - 1))
    more.equate(linear.symbol(symbol), linear.symbol(symbol - 1).offset(1))
    known = same.either(more)
  }

  expect known.cases.size <= 16
  expect known.floor(linear.symbol(12)) == 0 and known.ceiling(linear.symbol(12)) == 12
}

test "a fact that overflows is forgotten" {
  known = Facts {}.given(lo.times(1 << 50).minus(hi)).given(mid.minus(lo.times((1 << 50) + 1)))
  expect not known.entails(hi)
}

test "a sum is written as a person would" {
  expect hi.minus(lo.times(2)).offset(1).text(symbol => "x{symbol}") == "x1 + 1 - 2 * x0"
  expect lo.negated().text(_ => "i") == "-i" and lo.minus(lo).text(_ => "i") == "0"
}

type Small = Int where -3 <= it <= 3
data Row { x: Small, y: Small, z: Small, constant: Small }

fn Row.sum(self) -> Linear {
  lo.times(@x).plus(hi.times(@y)).plus(mid.times(@z)).offset(@constant)
}

fn Row.at(self, x: Int, y: Int, z: Int) -> Int { @x * x + @y * y + @z * z + @constant }

test "every answer is true at every point that satisfies the facts" (
  choices: List<(Row, Row, Row)>,
  question: Row,
) {
  var known = Facts { cases: [] }
  for (a, b, c) in choices {
    known = known.either(Facts {}.given(a.sum()).given(b.sum()).given(c.sum()))
  }

  is_entailed = known.entails(question.sum())
  ceiling = known.ceiling(question.sum())
  for x in -4..=4 {
    for y in -4..=4 {
      for z in -4..=4 {
        if not choices.any(((a, b, c)) => [a, b, c].all(row => row.at(x, y, z) >= 0)) { continue }
        expect not known.is_impossible()
        if is_entailed { expect question.at(x, y, z) >= 0 }
        if ceiling is some(most) { expect question.at(x, y, z) <= most }
      }
    }
  }
}

// What's known about the whole numbers at one point in a function, and what follows from it.
//
// Questions are answered by Fourier-Motzkin elimination. Forgetting a fact is always safe, so
// that's how this module copes with overflow and with too many facts.
import ./growth { Symbol }
import ./linear { Linear }

const max_cases = 16
const max_derived_facts = 64

// Stands for the quantity that a question is about. Real symbols aren't negative.
const subject = -1

// Each of these sums is at least 0.
pub data Case { facts: List<Linear> = [] }

// At least one of the cases holds. With none, the point can't be reached.
pub data Facts { cases: List<Case> = [Case {}] }

// Says that a quantity is at most sum / divisor.
pub data Limit { sum: Linear, divisor: Int }

fn Case.add(edit self, take fact: Linear) {
  reduced = fact.reduced()
  if reduced.as_number() is some(n) and n >= 0 { return }
  match @facts.find_where(known => known.terms == reduced.terms) {
    some(at) => if reduced.constant < @facts[at].constant { @facts[at] = reduced }
    none => @facts.push(reduced)
  }
}

fn Case.has_contradiction(self) -> Bool { @facts.any(fact => fact.terms.is_empty()) }

// Returns `fact`, and the facts that a chain of shared symbols ties to it.
fn Case.around(self, fact: Linear) -> Case {
  var symbols = Set.of(fact.terms.map(term => term.0))
  var is_taken = List.filled(@facts.size, false), related = Case {}
  loop {
    count = related.facts.size
    for at, known in reverse @facts {
      if is_taken[at] or not known.terms.any(term => symbols.has(term.0)) { continue }
      is_taken[at] = true
      related.facts.push(known)
      for (symbol, _) in known.terms { symbols.add(symbol) }
    }

    if related.facts.size == count { break }
  }

  related.add(fact)
  related
}

// Replaces the facts about `symbol` with what they say about the other symbols.
fn Case.eliminate(edit self, symbol: Symbol) {
  lower = @facts.filter(fact => fact.coefficient(symbol) > 0)
  upper = @facts.filter(fact => fact.coefficient(symbol) < 0)
  @facts.retain(fact => fact.coefficient(symbol) == 0)

  // If two of them make an equation, then pairs without either would only repeat the others.
  equation = lower.first_where(fact => upper.has(fact.negated()))
  var derived = List<Linear>()
  for low in lower {
    for high in upper {
      if equation is some(pivot) and low != pivot and high != pivot.negated() { continue }
      derived.push(
        linear.combine(low, -high.coefficient(symbol), high, low.coefficient(symbol)) catch _ {
          continue
        }
      )
    }
  }

  derived.sort_by_int(fact => fact.terms.size)
  derived.truncate(max_derived_facts)
  for fact in take derived { @add(fact) }
}

// Eliminates the chosen symbols, starting with those that add the fewest facts.
fn Case.eliminate_where(edit self, is_chosen: fn(Symbol) -> Bool) {
  while not @has_contradiction() {
    var counts = Map<Symbol, (Int, Int)>()
    for fact in @facts {
      for (symbol, coefficient) in fact.terms {
        edit count = counts.get_or_insert(symbol, (0, 0))
        if coefficient > 0 { count.0 += 1 } else { count.1 += 1 }
      }
    }

    counts.retain((symbol, _) => symbol != subject and is_chosen(symbol))

    // A symbol that's only limited on one side can satisfy all of its facts.
    size = @facts.size
    @facts.retain(fact => {
      not fact.terms.any(term => counts.get(term.0) is some((0, _)) | some((_, 0)))
    })

    if @facts.size < size { continue }
    entries = counts.entry_list()
    best = entries.min_by(entry => (entry.value.0 - 1) * (entry.value.1 - 1)) else return
    @eliminate(best.key)
  }
}

fn Case.rules_out(self, fact: Linear) -> Bool {
  var related = @around(fact)
  related.eliminate_where(_ => true)
  related.has_contradiction()
}

// Whether `fact` is sure to be at least 0.
pub fn Case.entails(self, fact: Linear) -> Bool {
  @facts.any(known => known.terms == fact.terms and known.constant <= fact.constant)
    or @rules_out(fact.negated().offset(-1) catch _ { return false })
}

fn Case.subject_limits(self) -> List<Limit> {
  if @has_contradiction() { return [Limit { sum: linear.number(0), divisor: 1 }] }
  @facts.filter_map(fact => {
    divisor = -fact.coefficient(subject)
    if divisor <= 0 { return none }
    Limit {
      sum: linear.combine(fact, 1, linear.symbol(subject), divisor) catch _ { return none },
      divisor,
    }
  })
}

// Returns upper limits on `quantity` that use only the allowed symbols. The first ones may use any
// of those, and each later group does without the newest symbol of the one before.
pub fn Case.limits(self, quantity: Linear, is_allowed: fn(Symbol) -> Bool) -> List<List<Limit>> {
  var related = @around(quantity.minus(linear.symbol(subject)) catch _ { return [] })
  related.eliminate_where(symbol => not is_allowed(symbol))

  var groups = List<List<Limit>>()
  loop {
    group = related.subject_limits()
    newest = group.filter_map(limit => limit.sum.terms.last()?.0).max()
    groups.push(group)
    related.eliminate(newest else return groups)
  }
}

// Returns a number that `quantity` can't exceed.
pub fn Case.ceiling(self, quantity: Linear) -> Int? {
  if quantity.as_number() is some(n) { return n }
  groups = @limits(quantity, _ => false)
  (try groups.first()).map(limit => limit.sum.constant.floor_div(limit.divisor)).min()
}

// Keeps what's true in both.
fn Case.blend(self, other: Case) -> Case {
  var common = Case { facts: @facts.filter(fact => other.entails(fact)) }
  for fact in other.facts {
    if not common.facts.has(fact) and @entails(fact) { common.add(fact) }
  }

  common
}

pub fn Facts.is_impossible(self) -> Bool { @cases.is_empty() }

// Records that `fact` is at least 0, where that can't conflict with what's known.
pub fn Facts.add(edit self, fact: Linear) {
  for edit case in @cases { case.add(fact) }
}

pub fn Facts.equate(edit self, left: Linear, right: Linear) {
  @add(left.minus(right))
  @add(right.minus(left))
}

// Returns what's known once `fact` turns out to be at least 0.
pub fn Facts.given(self, fact: Linear) -> Facts {
  var narrowed = Facts { cases: @cases.filter(case => not case.rules_out(fact)) }
  narrowed.add(fact)
  narrowed
}

pub fn Facts.either(self, other: Facts) -> Facts {
  var cases = copy @cases
  for case in other.cases { cases.push_unique(case) }
  if cases.size <= max_cases { return Facts { cases } }

  // Neighbors differ in the oldest choice, which is the least likely to matter still.
  Facts { cases: cases.chunks(2).map(pair => pair[0].blend(pair[pair.size - 1])) }
}

pub fn Facts.entails(self, fact: Linear) -> Bool { @cases.all(case => case.entails(fact)) }

pub fn Facts.ceiling(self, quantity: Linear) -> Int? {
  var ceilings = List<Int>()
  for case in @cases { ceilings.push(try case.ceiling(quantity)) }
  ceilings.max() else 0  // Any answer is true at a point that can't be reached.
}

pub fn Facts.floor(self, quantity: Linear) -> Int? { -(try @ceiling(quantity.negated())) }

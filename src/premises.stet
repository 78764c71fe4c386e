// Chooses the premises, such as n ≥ 0, that give a function a bound or a lower one.
part of answers

// An explanation, and the premises that it rests on.
data Finding { explanation: Explanation, premises: List<Premise> }

// Returns the explanation under these premises, leaving out each that its bound can do without.
// If it `spares_code`, it also leaves out one that rules out code, though the bound may then rise.
fn Search.with_premises(edit self, premises: [Premise], spares_code: Bool = false) -> Finding? {
  :bounded(first) = @attempt(premises) else return none
  var best = first
  needed = subsets.needed(premises, :first_to_last, fewer => {
    :bounded(explanation) = @attempt(fewer) else return false
    will_do = explanation.bound.is_at_most(best.bound)
      or (spares_code and explanation.dead_code_count() < best.dead_code_count())
    if will_do { best = explanation }
    will_do
  })

  Finding { explanation: best, premises: needed }
}

fn all_at_least(names: [Text], least: Int) -> List<Premise> {
  names.map(name => :at_least(name, least))
}

// Counting down to `n == 0` only ends if n isn't negative. These are the premises that a student
// is likely to have in mind, the mildest first.
fn Search.likely_premises(self) -> List<List<Premise>> {
  names = @parameters()
  (natural, positive) = (all_at_least(@numbers(), 0), all_at_least(names, 1))
  var rising = List<Premise>(), falling = List<Premise>()
  for at, low in names {
    for other, high in names {
      if not @setup.is_number(low) or other == at { continue }
      if other > at or not @setup.is_number(high) { rising.push(:ordered(low, high)) }
      if other < at or not @setup.is_number(high) { falling.push(:ordered(low, high)) }
    }
  }

  var tiers = List<List<Premise>>()
  for tier in [
    natural,
    positive + natural,
    rising + natural,
    falling + natural,
    positive + rising + natural,
  ] {
    if not tier.is_empty() { tiers.push_unique(tier) }
  }

  tiers
}

// Returns a finding that does without one of this one's orders, if there is one. Its bound may be
// higher, and it may need limits instead, as when step ≥ total only served to make step positive.
fn Search.loosened(edit self, finding: Finding) -> Finding? {
  natural = all_at_least(@numbers(), 0)
  for premise in finding.premises {
    :ordered(low, high) = premise else continue
    others = orders.without(finding.premises, (low, high), @parameters())

    // If step ≥ i, then i ≥ 1 has to be left out first, or it would stand in for step ≥ 1.
    names = orders.lowest_first(others, @parameters())
    for needs_positive in [false, true] {
      positive: List<Premise> = if needs_positive { all_at_least(names, 1) } else { [] }
      replacements = copy others + positive + copy natural
      looser = @with_premises(replacements, spares_code: true) else continue
      if looser.explanation.dead_code_count() == 0 { return looser }
    }
  }

  none
}

// A premise mustn't get an answer by ruling out the code that's at fault.
fn Search.rescue(edit self, unknown: Unknown) -> Answer {
  if not unknown.is_about_sizes { return :unknown(unknown) }
  for premises in @likely_premises() {
    var finding = @with_premises(premises) else continue
    if finding.explanation.dead_code_count() > 0 { continue }
    while @loosened(finding) is some(looser) { finding = looser }
    return :bounded(finding.explanation)
  }

  :unknown(unknown)
}

// `range(n - k)` is O(n + k) if k may be negative, which is true, but seldom what was meant.
fn Search.sharpen(edit self, known: Explanation) -> Explanation {
  may_fall = known.bound.symbols().size >= 2 or known.unsaved_count() > 0
  if @numbers().is_empty() or not may_fall { return known }
  evidence = copy @setup.learned.evidence
  sharper = @with_premises(all_at_least(@numbers(), 0))?.explanation else return known
  is_comparable =
    @setup.learned.evidence == evidence and sharper.dead_code_count() <= known.dead_code_count()

  // A memo's bound may be in terms of inputs that the other isn't, as O(n * k) is beside O(2^n).
  saves_more =
    sharper.unsaved_count() < known.unsaved_count() and not known.bound.is_at_most(sharper.bound)
  if is_comparable and (saves_more or sharper.bound.is_below(known.bound)) {
    sharper
  } else {
    known
  }
}

// Improves on an answer that has no premises, if some can.
fn Search.add_premises(edit self, answer: Answer) -> Answer {
  match answer {
    :bounded(explanation) => :bounded(@sharpen(explanation))
    :unknown(unknown) => @rescue(unknown)
  }
}

// Finds quantities that change in step. In a merge, for example, the result only gets longer when
// i or j goes up, so it's never longer than i + j.
import ./cycle { Carried, Move }
import ./linear { Linear }

const max_quantities = 16
const max_relation_size = 4

// A carried quantity or its negative, and the most that it rises in each of the moves.
data Signed { slot: Carried, sign: Int, rises: List<Int> }

fn never_rises(group: [Signed]) -> Bool {
  group[0].rises.size.all_below(at => group.sum(member => member.rises[at]) <= 0)
}

// Whether it's just two smaller groups that never rise, put together.
fn is_redundant(group: [Signed], found: [List<Signed>]) -> Bool {
  parts = found + group.map(member => List.filled(1, member))
  parts.any(part => {
    rest = group.filter(member => not part.has(member))
    rest.size == group.size - part.size and never_rises(part) and never_rises(rest)
  })
}

// Adds each way to make `group` up to `size` so that its sum never rises.
fn search(group: [Signed], rest: [Signed], size: Int, edit found: List<List<Signed>>) {
  if group.size == size {
    // Larger groups of plain numbers are many, and seldom matter.
    is_wanted = size <= 2 or group.any(member => member.slot.is_length)
    if is_wanted and never_rises(group) and not is_redundant(group, found) { found.push(group) }
    return
  }

  for at, member in rest {
    if group.any(other => other.slot == member.slot) { continue }
    search(group + [member], rest[at + 1..], size, edit found)
  }
}

// Returns sums that start at 0 and that no move lowers.
pub fn find(carried: [Carried], moves: [Move]) -> List<Linear> {
  var signed = List<Signed>()
  for slot in carried {
    for sign in [1, -1] {
      rises =
        moves.filter_map(move => move.case.ceiling(move.next(slot).minus(slot.now()).times(sign)))
      is_usable = rises.size == moves.size and rises.all(rise => u16.of(rise.abs()) is not none)
      if is_usable and rises.any(rise => rise != 0) { signed.push(Signed { slot, sign, rises }) }
    }
  }

  var found = List<List<Signed>>()
  for size in 2..=max_relation_size {
    search([], signed.first_items(max_quantities), size, edit found)
  }

  found.map(group => {
    var sum = linear.number(0)
    for member in group {
      sum = linear.combine(sum, 1, member.slot.initial.minus(member.slot.now()), member.sign)
    }

    sum
  })
}

// What running a piece of code costs: its own work, and the recursive calls that it makes.
import ./growth { Growth, Term }
import ./linear { Linear }

// `site` says where the call is. `repeats` has the length of each loop that repeats it.
pub data Call { site: Int, repeats: List<Linear> = [] }

// One way through the code.
pub data Route { work: Growth = Growth {}, calls: List<Call> = [] }

// The cost is that of the costliest route. Which one that is isn't known until the recursion is
// solved, so each different list of calls is kept. `Cost {}` is one step.
pub data Cost { routes: List<Route> = [Route {}] }

pub fn of(work: Growth) -> Cost { Cost { routes: [Route { work }] } }

// Whether some route makes exactly these calls, and does at least this work.
pub spec fn Cost.allows(self, calls: [Call], work: Growth) -> Bool {
  any route in @routes { route.calls == calls and work.is_at_most(route.work) }
}

// Whether some route makes exactly these calls, and has this term in its work.
spec fn Cost.spends(self, calls: [Call], term: Term) -> Bool {
  any route in @routes { route.calls == calls and route.work.has_term(term) }
}

fn Cost.include(edit self, route: Route) {
  claim @allows(route.calls, route.work)
  claim every calls: List<Call> {
    every work: Growth {
      if (old self).allows(calls, work) { @allows(calls, work) }
    }
  }

  claim every own in @routes {
    own.calls == route.calls or (old @routes).any(was => was.calls == own.calls)
  }

  claim every own in @routes {
    every term in own.work.terms {
      (old self).spends(own.calls, term) or (own.calls == route.calls and route.work.has_term(term))
    }
  }

  match @routes.find_where(own => own.calls == route.calls) {
    some(at) => @routes[at].work = @routes[at].work.plus(route.work)
    none => @routes.push(route)
  }
}

// Whether some route makes the calls of both, and does at least the work of each.
spec fn Cost.allows_both(self, first: Route, second: Route) -> Bool {
  any route in @routes {
    route.calls == first.calls + second.calls
      and first.work.is_at_most(route.work)
      and second.work.is_at_most(route.work)
  }
}

// Whether a route of this and a route of `next` make exactly these calls between them, and one of
// the two has this term in its work.
spec fn Cost.spends_with(self, next: Cost, calls: [Call], term: Term) -> Bool {
  any first in @routes {
    any second in next.routes {
      calls == first.calls + second.calls
        and (first.work.has_term(term) or second.work.has_term(term))
    }
  }
}

proof fn keeps_both(pairs: Cost, merged: Cost, first: Route, second: Route) {
  require pairs.allows_both(first, second)
  require every route in pairs.routes { merged.allows(route.calls, route.work) }
  claim merged.allows_both(first, second)
}

fn Route.then(self, next: Route) -> Route {
  claim result.calls == @calls + next.calls
  claim @work.is_at_most(result.work) and next.work.is_at_most(result.work)
  claim every term in result.work.terms { @work.has_term(term) or next.work.has_term(term) }

  Route { work: @work.plus(next.work), calls: @calls + next.calls }
}

// The cost of running this and then `next`.
pub fn Cost.then(self, next: Cost) -> Cost {
  // Both halves' work counts, and so does each of their calls, even if they're identical.
  claim every first in @routes {
    every second in next.routes { result.allows_both(first, second) }
  }

  // No call is made up, and no work is made up or moved to a route that doesn't do it.
  claim every route in result.routes {
    any first in @routes {
      any second in next.routes { route.calls == first.calls + second.calls }
    }
  }

  claim every route in result.routes {
    every term in route.work.terms { @spends_with(next, route.calls, term) }
  }

  var pairs = Cost { routes: [] }
  for first in @routes {
    for second in next.routes { pairs.routes.push(first.then(second)) }
  }

  merged = Cost { routes: [] }.either(pairs)
  prove every first in @routes {
    every second in next.routes { merged.allows_both(first, second) }
  } by {
    keeps_both(pairs, merged, first, second)
  }

  merged
}

// The cost of running either this or `other`.
pub fn Cost.either(self, other: Cost) -> Cost {
  // Whichever side is costlier counts, and the calls of the two sides aren't added together.
  claim every route in @routes { result.allows(route.calls, route.work) }
  claim every route in other.routes { result.allows(route.calls, route.work) }
  claim every route in result.routes {
    @routes.any(own => own.calls == route.calls)
      or other.routes.any(own => own.calls == route.calls)
  }

  // No work is made up, or moved to a route that doesn't do it.
  claim every route in result.routes {
    every term in route.work.terms {
      @spends(route.calls, term) or other.spends(route.calls, term)
    }
  }

  var choice = copy self
  for route in other.routes { choice.include(route) }
  choice
}

// The most work on any route, leaving out the recursive calls.
pub fn Cost.work(self) -> Growth {
  claim every route in @routes { route.work.is_at_most(result) }
  claim every term in result.terms {
    term.factors.is_empty() or any route in @routes { route.work.has_term(term) }
  }

  var most = Growth {}
  for route in @routes { most = most.plus(route.work) }
  most
}

pub fn Cost.has_calls(self) -> Bool { @routes.any(route => not route.calls.is_empty()) }

// One term of the work that a loop's trips do, and the most that it comes to on any of them. It's
// geometric if it changes by a constant factor on each trip.
pub data Series { largest: Growth, is_geometric: Bool }

// The work of all of a loop's trips together.
pub fn summed(trips: Growth, body: [Series]) -> Growth {
  // Even an empty trip is a step, and no loop costs less than its costliest trip.
  claim if succeeds { trips.is_at_most(result) }
  claim if succeeds {
    every series in body { series.largest.is_at_most(result) }
  }

  // The work of a trip is multiplied by their number, unless it's a geometric series.
  claim if succeeds {
    every series in body {
      series.is_geometric or result.covers_products(series.largest, trips)
    }
  }

  // Nothing else is in it.
  claim if succeeds {
    every term in result.terms {
      term.factors.is_empty() or trips.has_term(term) or any series in body {
        if series.is_geometric {
          series.largest.has_term(term)
        } else {
          series.largest.has_product(trips, term)
        }
      }
    }
  }

  var total = copy trips
  for at, series in body {
    invariant every done in body[..at] { done.largest.is_at_most(total) }

    sum = if series.is_geometric { series.largest } else { series.largest.times(trips) }
    spec before = total
    total = total.plus(sum)
    prove every done in body[..at] {
      if not done.is_geometric { total.covers_products(done.largest, trips) }
    } by {
      growth.keeps_products(before, total, done.largest, trips)
    }
  }

  total
}

// The cost of running this up to `count` times, where that adds up to `work`. The trips could take
// different routes, but that costs no more than taking the costliest one every time.
pub fn Cost.repeated(self, count: Linear, work: Growth) -> Cost {
  // Every route does the whole loop's work. It keeps each call, and the loops already around it.
  claim result.routes.size == @routes.size
  claim every at, route in result.routes {
    identical(route.work, work) and route.calls.size == @routes[at].calls.size
  }

  claim every at, route in result.routes {
    every position, call in route.calls {
      call.site == @routes[at].calls[position].site
        and call.repeats == @routes[at].calls[position].repeats + [count]
    }
  }

  Cost {
    routes: @routes.map(route => {
      Route {
        work,
        calls: route.calls.map(call => Call { ..call, repeats: call.repeats + [count] }),
      }
    }),
  }
}

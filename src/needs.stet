// Decides which files the tablets need.
//
// A tablet's route is a chain of updates from its own edition, or a full catalog and the updates
// after it. The second kind is called a fresh start.
import ./holdings { Holding, Price }
import ./index { File, no_edition }
import ./routes { Routes, has_chain }
import ./tablets { NonNegative, Tablet }

// A tablet that can't afford any route from the price's edition.
pub data Shortfall { tablet: Tablet, price: Price }

pub spec fn has_route(files: [File], edition: Int, newest: Int, budget: Int) -> Bool {
  has_chain(files, edition, newest, budget) or has_chain(files, no_edition, newest, budget)
}

// From each of these editions, the cheapest route through `files` costs no more through `kept`.
pub spec fn keeps_cheapest(files: [File], kept: [File], newest: Int, possible: [Holding]) -> Bool {
  every holding in possible {
    every budget: i128 {
      if has_route(files, holding.edition, newest, budget) {
        has_route(kept, holding.edition, newest, budget)
      }
    }
  }
}

// Where the cheapest route from this edition begins. A fresh start wins a tie, as it's kept anyway.
fn cheapest_start(found: Routes, edition: Int) -> Int {
  own = found.cost(edition) else return no_edition
  if found.cost(no_edition) is some(fresh) and fresh <= own { no_edition } else { edition }
}

fn price_from(found: Routes, edition: NonNegative) -> Price {
  Price { edition, cost: found.cost(cheapest_start(found, edition)) }
}

// The files to keep, in the order that they were given.
pub fn needed(files: [File], newest: Int, possible: [Holding]) -> List<File> {
  claim every file in result { files.has(file) }
  claim if index.names_differ(files) { index.names_differ(result) }
  claim keeps_cheapest(files, result, newest, possible)

  // A new or wiped tablet can start as cheaply as before.
  claim every budget: i128 {
    if has_chain(files, no_edition, newest, budget) {
      has_chain(result, no_edition, newest, budget)
    }
  }

  claim if result.any(file => file.start() == no_edition) {
    any budget: i128 { has_chain(files, no_edition, newest, budget) }
  }

  // What's kept is whole chains, at most one from each edition, which begin where they're needed.
  claim routes.are_single_chains(result, newest)
  claim every file in result {
    file.start() == no_edition
      or result.any(earlier => earlier.to == file.start())
      or possible.any(holding => holding.edition == file.start())
  }

  found = routes.cheapest(files, newest)
  starts = possible.map(holding => cheapest_start(found, holding.edition)) + [no_edition]
  on_route = found.files_from(starts)
  kept = files.filter(file => on_route.has(file))

  prove every budget: i128 {
    if has_chain(files, no_edition, newest, budget) { has_chain(kept, no_edition, newest, budget) }
  } by {
    routes.none_is_cheaper(found, files, no_edition, budget)
    routes.chain_is_kept(found, files, on_route, kept, no_edition, budget)
  }

  prove every i, holding in possible {
    every budget: i128 {
      if has_route(files, holding.edition, newest, budget) {
        has_route(kept, holding.edition, newest, budget)
      }
    }
  } by {
    cheapest_start_fits(found, files, holding.edition, budget)
    routes.chain_is_kept(found, files, on_route, kept, starts[i], budget)
  }

  proof routes.chain_exists(found, files, no_edition, found.cost(no_edition) else 0)
  prove every file in on_route { kept.has(file) }
  proof routes.hops_are_single_chains(found, files, on_route, kept)
  prove every file in kept {
    starts.has(file.start()) or kept.any(earlier => earlier.to == file.start())
  }

  kept
}

// The tablets that can't afford a route from their reported editions.
pub fn stranded(files: [File], newest: Int, tablets: [Tablet]) -> List<Shortfall> {
  claim every tablet in tablets {
    has_route(files, tablet.edition, newest, tablet.limit)
      or any one in result { one.tablet == tablet }
  }

  claim every one in result {
    tablets.has(one.tablet)
      and one.price.edition == one.tablet.edition
      and not one.price.has_route_within(one.tablet.limit)
  }

  claim every one in result {
    every budget: i128 {
      one.price.has_route_within(budget) == has_route(files, one.price.edition, newest, budget)
    }
  }

  found = routes.cheapest(files, newest)
  proof prices_are_exact(found, files)

  tablets.filter_map(tablet => {
    price = price_from(found, tablet.edition)
    if price.fits(tablet.limit) { none } else { Shortfall { tablet, price } }
  })
}

// Whether this tablet isn't stranded, but would be at an edition that it may have moved on to.
pub spec fn is_at_risk(tablet: Tablet, edition: Int, files: [File], newest: Int) -> Bool {
  holdings.may_reach(tablet, edition)
    and has_route(files, tablet.edition, newest, tablet.limit)
    and not has_route(files, edition, newest, tablet.limit)
}

// The tablets that aren't stranded, but would be at one of the `known` editions that they may have
// moved on to. Each has the price from the earliest of those.
pub fn at_risk(files: [File], newest: Int, tablets: [Tablet], known: [Int]) -> List<Shortfall> {
  proved require known.is_sorted() and every edition in known { edition > no_edition }

  claim every one in result {
    known.has(one.price.edition) and any tablet in tablets {
      one.tablet == tablet and is_at_risk(tablet, one.price.edition, files, newest)
    }
  }

  claim every tablet in tablets {
    every edition in known {
      if is_at_risk(tablet, edition, files, newest) {
        any one in result { one.tablet == tablet and one.price.edition <= edition }
      }
    }
  }

  found = routes.cheapest(files, newest)
  proof prices_are_exact(found, files)

  prices = known.map(edition => price_from(found, edition))
  firsts = holdings.first_unaffordable(tablets, prices)

  var risks = List<Shortfall>()
  for position, tablet in tablets {
    invariant every one in risks {
      known.has(one.price.edition) and any other in tablets {
        one.tablet == other and is_at_risk(other, one.price.edition, files, newest)
      }
    }

    invariant every i in 0..position {
      every edition in known {
        if is_at_risk(tablets[i], edition, files, newest) {
          any one in risks { one.tablet == tablets[i] and one.price.edition <= edition }
        }
      }
    }

    first = firsts[position] else continue
    if price_from(found, tablet.edition).fits(tablet.limit) {
      risks.push(Shortfall { tablet, price: first })
    }
  }

  risks
}

// The price from each of these editions where it's more than the limit.
pub fn unaffordable(files: [File], newest: Int, possible: [Holding]) -> List<Price> {
  claim every holding in possible {
    has_route(files, holding.edition, newest, holding.limit)
      or any price in result { price.edition == holding.edition }
  }

  claim every price in result {
    any holding in possible {
      holding.edition == price.edition and not price.has_route_within(holding.limit)
    }
  }

  claim every price in result {
    every budget: i128 {
      price.has_route_within(budget) == has_route(files, price.edition, newest, budget)
    }
  }

  found = routes.cheapest(files, newest)
  proof prices_are_exact(found, files)

  possible.filter_map(holding => {
    price = price_from(found, holding.edition)
    if price.fits(holding.limit) { none } else { price }
  })
}

// The files on the routes from these editions if every one of `files` were sound, where that would
// lower the price. New tablets count too, if they have no fresh start.
pub fn awaiting_repair(
  files: [File],
  newest: Int,
  stuck: [Price],
  has_fresh_start: Bool,
) -> Set<File> {
  claim every file in result { files.has(file) }
  claim every price in stuck {
    every budget: i128 {
      if has_route(files, price.edition, newest, budget) and not price.has_route_within(budget) {
        has_route(files.filter(file => result.has(file)), price.edition, newest, budget)
      }
    }
  }

  claim every budget: i128 {
    if not has_fresh_start and has_chain(files, no_edition, newest, budget) {
      has_chain(files.filter(file => result.has(file)), no_edition, newest, budget)
    }
  }

  // Nothing is held unless a repair would help.
  claim if not result.is_empty() {
    any budget: i128 {
      (not has_fresh_start and has_chain(files, no_edition, newest, budget)) or any price in stuck {
        has_route(files, price.edition, newest, budget) and not price.has_route_within(budget)
      }
    }
  }

  repaired = routes.cheapest(files, newest)
  var starts = stuck.filter_map(price => better_start(repaired, price))
  if not has_fresh_start { starts.push(no_edition) }
  held = repaired.files_from(starts)

  spec kept = files.filter(file => held.has(file))
  prove every price in stuck {
    every budget: i128 {
      if has_route(files, price.edition, newest, budget) and not price.has_route_within(budget) {
        has_route(kept, price.edition, newest, budget)
      }
    }
  } by {
    cheapest_start_fits(repaired, files, price.edition, budget)
    routes.chain_is_kept(
      repaired,
      files,
      held,
      kept,
      cheapest_start(repaired, price.edition),
      budget,
    )
  }

  prove every budget: i128 {
    if not has_fresh_start and has_chain(files, no_edition, newest, budget) {
      has_chain(kept, no_edition, newest, budget)
    }
  } by {
    routes.none_is_cheaper(repaired, files, no_edition, budget)
    routes.chain_is_kept(repaired, files, held, kept, no_edition, budget)
  }

  prove every start in starts {
    if repaired.cost(start) is some(cost) { has_chain(files, start, newest, cost) }
  } by {
    routes.chain_exists(repaired, files, start, repaired.cost(start) else 0)
  }

  held
}

// Where the cheapest route would begin after the repairs, if they would lower this price.
fn better_start(repaired: Routes, price: Price) -> Int? {
  start = cheapest_start(repaired, price.edition)
  repaired_cost = try repaired.cost(start)
  if price.cost is some(cost) and cost <= repaired_cost { none } else { start }
}

proof fn prices_are_exact(found: Routes, files: [File]) {
  require found.is_made_of(files), every file in files { found.is_no_worse_than(file) }
  claim every edition: NonNegative {
    every budget: i128 {
      has_route(files, edition, found.newest, budget)
        == (found.cost(cheapest_start(found, edition)) is some(cost) and cost <= budget)
    }
  } by {
    cheapest_start_is_exact(found, files, edition, budget)
  }
}

proof fn cheapest_start_is_exact(found: Routes, files: [File], edition: NonNegative, budget: Int) {
  require found.is_made_of(files), every file in files { found.is_no_worse_than(file) }
  claim has_route(files, edition, found.newest, budget)
    == (found.cost(cheapest_start(found, edition)) is some(cost) and cost <= budget)

  if has_route(files, edition, found.newest, budget) {
    cheapest_start_fits(found, files, edition, budget)
  } else {
    routes.chain_exists(found, files, cheapest_start(found, edition), budget)
  }
}

proof fn cheapest_start_fits(found: Routes, files: [File], edition: NonNegative, budget: Int) {
  require every file in files { found.is_no_worse_than(file) }
  require has_route(files, edition, found.newest, budget)
  claim found.cost(cheapest_start(found, edition)) is some(cost) and cost <= budget

  if has_chain(files, edition, found.newest, budget) {
    // The route is either the tablet's own chain or a fresh start, and neither beats what was
    // found.
    routes.none_is_cheaper(found, files, edition, budget)
  } else {
    routes.none_is_cheaper(found, files, no_edition, budget)
  }
}

pub proof fn more_files_keep_route(
  few: [File],
  more: [File],
  edition: Int,
  newest: Int,
  budget: Int,
) {
  require every file in few { more.has(file) }
  claim if has_route(few, edition, newest, budget) { has_route(more, edition, newest, budget) }

  routes.more_files_keep_chain(few, more, edition, newest, budget)
  routes.more_files_keep_chain(few, more, no_edition, newest, budget)  // if it's a fresh start
}

pub proof fn more_files_keep_cheapest(
  files: [File],
  few: [File],
  more: [File],
  newest: Int,
  possible: [Holding],
) {
  require keeps_cheapest(files, few, newest, possible), every file in few { more.has(file) }
  claim keeps_cheapest(files, more, newest, possible)

  prove every holding in possible {
    every budget: i128 {
      if has_route(few, holding.edition, newest, budget) {
        has_route(more, holding.edition, newest, budget)
      }
    }
  } by {
    more_files_keep_route(few, more, holding.edition, newest, budget)
  }
}

pub proof fn more_budget_keeps_route(
  files: [File],
  edition: Int,
  newest: Int,
  low: Int,
  high: Int,
) {
  require low <= high
  claim if has_route(files, edition, newest, low) { has_route(files, edition, newest, high) }

  routes.more_budget_keeps_chain(files, edition, newest, low, high)
  routes.more_budget_keeps_chain(files, no_edition, newest, low, high)  // if it's a fresh start
}

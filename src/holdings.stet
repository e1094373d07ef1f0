// Works out which editions the tablets may hold. One that has caught up and lost its signal before
// it could report is at a later edition than the tablets' file says.
import ./index { File, no_edition }
import ./tablets { NonNegative, Tablet }

// An edition that some tablet may hold, with that tablet's download limit.
pub data Holding { edition: NonNegative, limit: NonNegative }

// `files` are the listed and waiting files, sound or not.
pub spec fn may_hold(tablet: Tablet, edition: Int, files: [File], newest: Int) -> Bool {
  edition == tablet.edition
    or (tablet.edition != no_edition
      and tablet.edition < edition <= newest
      and edition <= (tablet.at_most else newest)
      and any file in files { file.from == edition or file.to == edition })
}

pub spec fn are_all_exact(tablets: [Tablet]) -> Bool {
  every tablet in tablets { tablet.at_most == tablet.edition }
}

// Whether its report leaves it open that this tablet has moved on to this edition.
pub spec fn may_reach(tablet: Tablet, edition: Int) -> Bool {
  no_edition < tablet.edition < edition and edition <= (tablet.at_most else edition)
}

// The editions up to the newest that these files start from or lead to, earliest first.
pub fn editions(files: [File], newest: Int) -> List<Int> {
  claim result.is_sorted()
  claim every edition: Int {
    result.has(edition)
      == (edition <= newest and any file in files { file.from == edition or file.to == edition })
  }

  ends = files.map(file => file.start()) + files.map(file => Int(file.to))
  Set.of(ends).keys().filter(edition => no_edition < edition <= newest).sorted()
}

// Whether `possible` has just the editions that the tablets may hold, each with its lowest limit.
pub spec fn stand_for(possible: [Holding], tablets: [Tablet], files: [File], newest: Int) -> Bool {
  opaque

  (every one in possible {
    any tablet in tablets {
      may_hold(tablet, one.edition, files, newest) and tablet.limit == one.limit
    }
  })
    and every tablet in tablets {
      every edition: Int {
        if may_hold(tablet, edition, files, newest) {
          any one in possible { one.edition == edition and one.limit <= tablet.limit }
        }
      }
    }
}

// What each tablet held when it reported.
pub fn reported(tablets: [Tablet]) -> List<Holding> {
  claim result.size == tablets.size and every i, tablet in tablets {
    result[i].edition == tablet.edition and result[i].limit == tablet.limit
  }

  tablets.map(tablet => Holding { edition: tablet.edition, limit: tablet.limit })
}

// What the tablets reported, and every later edition that they may hold.
pub fn all_possible(tablets: [Tablet], files: [File], newest: Int) -> List<Holding> {
  claim every one in reported(tablets) { result.has(one) }
  claim stand_for(result, tablets, files, newest)
  claim if are_all_exact(tablets) { result == reported(tablets) }

  reported(tablets) + unreported(tablets, editions(files, newest))
}

// A holding for each of these editions that some tablet may have moved on to. It has the lowest of
// their limits, so if a route from there fits that, they can all afford it.
fn unreported(tablets: [Tablet], known: [Int]) -> List<Holding> {
  proved require known.is_sorted()

  claim every one in result {
    known.has(one.edition)
      and any tablet in tablets { may_reach(tablet, one.edition) and tablet.limit == one.limit }
  }

  claim every tablet in tablets {
    every edition in known {
      if may_reach(tablet, edition) {
        any one in result { one.edition == edition and one.limit <= tablet.limit }
      }
    }
  }

  var sweep = Sweep.new(tablets), moved = List<Holding>()
  for done, edition in known {
    invariant sweep.is_made_of(tablets)
    invariant every i in done..known.size { sweep.at <= known[i] }
    invariant every position in 0..tablets.size {
      sweep.has_unless_ended(span_of(tablets, position))
    }

    invariant every one in moved {
      known.has(one.edition)
        and any tablet in tablets { may_reach(tablet, one.edition) and tablet.limit == one.limit }
    }

    invariant every tablet in tablets {
      every i in 0..done {
        if may_reach(tablet, known[i]) {
          any one in moved { one.edition == known[i] and one.limit <= tablet.limit }
        }
      }
    }

    if sweep.tightest_at(edition) is some(span) {
      moved.push(Holding { edition, limit: tablets[span.position].limit })
    }
  }

  moved
}

// The bytes in the cheapest route from an edition, or none if there's no route.
pub data Price { edition: NonNegative, cost: i128? }

pub fn Price.fits(self, limit: Int) -> Bool { @cost is some(cost) and cost <= limit }

// The claims say this in place of `fits`, so that one slip can't change both them and the code.
pub spec fn Price.has_route_within(self, budget: Int) -> Bool {
  @cost is some(cost) and cost <= budget
}

spec fn is_unaffordable(price: Price, tablet: Tablet) -> Bool {
  may_reach(tablet, price.edition) and not price.has_route_within(tablet.limit)
}

// Whether `first` is the earliest of these that the tablet may reach and can't afford, if any is.
pub spec fn is_first_unaffordable(first: Price?, prices: [Price], tablet: Tablet) -> Bool {
  (if first is some(price) { prices.has(price) and is_unaffordable(price, tablet) })
    and every other in prices {
      if is_unaffordable(other, tablet) { first is some(price) and price.edition <= other.edition }
    }
}

// For each tablet, the first of these editions that it may have moved on to and can't afford.
pub fn first_unaffordable(tablets: [Tablet], prices: [Price]) -> List<Price?> {
  proved require prices.is_sorted_by(price => price.edition)

  claim result.size == tablets.size
  claim every position, tablet in tablets {
    is_first_unaffordable(result[position], prices, tablet)
  }

  var sweep = Sweep.new(tablets), firsts = List<Price?>.filled(tablets.size, none)
  for done, price in prices {
    invariant sweep.is_made_of(tablets) and firsts.size == tablets.size
    invariant every i in done..prices.size { sweep.at <= prices[i].edition }
    invariant every position, tablet in tablets {
      if firsts[position] is some(first) {
        is_first_unaffordable(first, prices, tablet)
      } else {
        sweep.has_unless_ended(span_of(tablets, position))
          and every i in 0..done { not is_unaffordable(prices[i], tablet) }
      }
    }

    while sweep.tightest_at(price.edition) is some(span) and not price.fits(span.limit) {
      invariant sweep.is_made_of(tablets) and firsts.size == tablets.size
      invariant sweep.at <= price.edition
      invariant every position, tablet in tablets {
        if firsts[position] is some(first) {
          is_first_unaffordable(first, prices, tablet)
        } else {
          sweep.has_unless_ended(span_of(tablets, position))
            and every i in 0..done { not is_unaffordable(prices[i], tablet) }
        }
      }

      if firsts[span.position] is none { firsts[span.position] = price }
      sweep.drop_tightest()
    }
  }

  firsts
}

// The tablet at `position` may have moved on to any edition after `reported`, up to `latest`.
data Span { position: Int, reported: Int, latest: Int, limit: Int }

spec fn Span.covers(self, edition: Int) -> Bool { @reported < edition <= @latest }

fn span_of(tablets: [Tablet], position: Int) -> Span {
  tablet = tablets[position]
  latest = if tablet.edition == no_edition {
    no_edition
  } else {
    tablet.at_most else Int.max_value()
  }

  Span { position, reported: tablet.edition, latest, limit: tablet.limit }
}

fn is_tighter(one: Span, other: Span) -> Bool { one.limit < other.limit }

// Passes through the editions, earliest first. Each span begins once and ends once, so the work
// doesn't grow with how far behind the tablets are.
// - `at`: the edition that it has come to.
// - `upcoming`: the spans that haven't begun, with the next one last.
// - `begun`: the others. One that has ended stays until it's the tightest.
type Sweep { at: Int, upcoming: List<Span>, begun: Heap<Span> }
  claim every i in 0..@upcoming.size {
    every j in 0..i { @upcoming[j].reported >= @upcoming[i].reported }
  }

  claim is_heap(@begun.items(), is_tighter)
  claim every span in @begun.items() { span.reported < @at }

spec fn Sweep.has(self, span: Span) -> Bool { @upcoming.has(span) or @begun.items().has(span) }

spec fn Sweep.has_unless_ended(self, span: Span) -> Bool { @has(span) or span.latest < @at }

spec fn Sweep.is_made_of(self, tablets: [Tablet]) -> Bool {
  every span: Span {
    if @has(span) {
      0 <= span.position < tablets.size and span == span_of(tablets, span.position)
    }
  }
}

fn Sweep.new(tablets: [Tablet]) -> Sweep {
  claim result.at == Int.min_value() and result.is_made_of(tablets)
  claim every position in 0..tablets.size { result.has(span_of(tablets, position)) }

  spans = List.filled_by(tablets.size, position => span_of(tablets, position))
  Sweep { at: Int.min_value(), upcoming: spans.sorted_by(span => -span.reported), begun: Heap() }
}

// Moves on to this edition, and returns the span with the lowest limit that covers it.
fn Sweep.tightest_at(edit self, edition: Int) -> Span? {
  proved require @at <= edition

  claim @at == edition
  claim every span: Span {
    if @has(span) {
      (old self).has(span)
    } else {
      not (old self).has(span) or span.latest < edition
    }
  }

  claim result == @begun.items().first()
  claim if result is some(tightest) { @has(tightest) and tightest.covers(edition) }
  claim every span: Span {
    if @has(span) and span.covers(edition) {
      result is some(tightest) and tightest.limit <= span.limit
    }
  }

  @at = edition
  while @upcoming.last() is some(span) and span.reported < edition {
    @begun.push(span, is_tighter)
    _ = @upcoming.pop()
  }

  while @begun.peek() is some(span) and span.latest < edition { @drop_tightest() }

  @begun.peek()
}

fn Sweep.drop_tightest(edit self) {
  claim @at == old @at and @upcoming == old @upcoming
  claim every span: Span {
    if @has(span) {
      (old self).has(span)
    } else {
      not (old self).has(span) or (old self).begun.items().first() == span
    }
  }

  @begun.pop(is_tighter)
}

// Works out which editions the tablets may hold. One that has caught up and lost its signal before
// it could report is at a later edition than the tablets' file says.
import ./index { File, no_edition }
import ./tablets { Tablet }

// `files` are the listed and waiting files, sound or not.
pub spec fn may_hold(tablet: Tablet, edition: Int, files: [File], newest: Int) -> Bool {
  edition == tablet.edition
    or (tablet.edition != no_edition
      and tablet.edition < edition <= newest
      and edition <= (tablet.at_most else newest)
      and any file in files { file.from == edition or file.to == edition })
}

// The editions up to the newest that these files start from or lead to, earliest first.
pub fn editions(files: [File], newest: Int) -> List<Int> {
  ends = files.map(file => file.start()) + files.map(file => Int(file.to))
  Set.of(ends).keys().filter(edition => no_edition < edition <= newest).sorted()
}

// A report for each of these editions that some tablet may have moved on to. It's from the tablet
// with the lowest limit, so if that one can afford a route from there, they all can.
pub fn unreported(tablets: [Tablet], known: [Int]) -> List<Tablet> {
  var sweep = Sweep.new(tablets), moved = List<Tablet>()
  for edition in known {
    if sweep.tightest_at(edition) is some(span) {
      moved.push(Tablet { ..tablets[span.position], edition })
    }
  }

  moved
}

// The bytes in the cheapest route from an edition, or none if there's no route.
pub data Price { edition: Int, cost: i128? }

pub fn Price.fits(self, limit: Int) -> Bool { @cost is some(cost) and cost <= limit }

// For each tablet, the first of these editions that it may have moved on to and can't afford.
pub fn first_unaffordable(tablets: [Tablet], prices: [Price]) -> List<Price?> {
  var sweep = Sweep.new(tablets), firsts = List<Price?>.filled(tablets.size, none)
  for price in prices {
    while sweep.tightest_at(price.edition) is some(span) and not price.fits(span.limit) {
      firsts[span.position] = price
      sweep.drop_tightest()
    }
  }

  firsts
}

// The tablet at `position` may have moved on to any edition after `reported`, up to `latest`.
data Span { position: Int, reported: Int, latest: Int, limit: Int }

fn span_of(tablets: [Tablet], position: Int) -> Span {
  tablet = tablets[position]
  latest = if tablet.edition == no_edition {
    no_edition
  } else {
    tablet.at_most else Int.max_value()
  }

  Span { position, reported: tablet.edition, latest, limit: tablet.limit }
}

fn is_tighter(one: Span, other: Span) -> Bool { one.limit < other.limit }

// Passes through the editions, earliest first. Each span begins once and ends once, so the work
// doesn't grow with how far behind the tablets are.
// - `ahead`: the spans that haven't begun, with the next one last.
// - `begun`: the others. One that has ended stays until it's the tightest.
type Sweep { ahead: List<Span>, begun: Heap<Span> }

fn Sweep.new(tablets: [Tablet]) -> Sweep {
  spans = List.filled_by(tablets.size, position => span_of(tablets, position))
  Sweep { ahead: spans.sorted_by(span => -span.reported), begun: Heap() }
}

// Moves on to this edition, and returns the span with the lowest limit that covers it.
fn Sweep.tightest_at(edit self, edition: Int) -> Span? {
  while @ahead.last() is some(span) and span.reported < edition {
    @begun.push(span, is_tighter)
    _ = @ahead.pop()
  }

  while @begun.peek() is some(span) and span.latest < edition { @drop_tightest() }
  @begun.peek()
}

fn Sweep.drop_tightest(edit self) { @begun.pop(is_tighter) }

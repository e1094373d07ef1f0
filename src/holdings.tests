import ./samples { catalog, update }

fn tablet(edition: Size, limit: Size, at_most: Int? = none) -> Tablet {
  Tablet { id: "t", edition, limit, at_most }
}

// Each edition that these tablets may have moved on to, with the lowest limit there.
fn lowest_limits(fleet: [Tablet], known: [Int]) -> List<(Int, Int)> {
  unreported(fleet, known).map(moved => (Int(moved.edition), Int(moved.limit)))
}

test "an edition counts if a file starts from it or leads to it, unless it's past the newest" {
  files: List<File> = [update(30, 40, 1), catalog(40, 1), update(10, 20, 1), update(35, 50, 1)]
  expect editions(files, 40) == [10, 20, 30, 35, 40]
}

test "a tablet may have moved on to any later edition, up to its bound" {
  expect lowest_limits([tablet(15, 5)], [10, 20, 30]) == [(20, 5), (30, 5)]
  expect lowest_limits([tablet(10, 5, each(20, 29))], [10, 20, 30]) == [(20, 5)]
}

test "a tablet that's new, up to date, from the future or bound to its edition hasn't moved on" {
  fleet = [tablet(0, 5), tablet(0, 5, 30), tablet(30, 5), tablet(31, 5), tablet(10, 5, 10)]
  expect unreported(fleet, [10, 20, 30]).is_empty()
}

type Small = Int where 0 <= it <= 9
data TabletReport { edition: Small, limit: Small, leeway: Small? }

fn fleet_of(reports: [TabletReport]) -> List<Tablet> {
  reports.map(one => tablet(one.edition, one.limit, one.leeway.map(more => one.edition + more)))
}

fn may_reach(one: Tablet, edition: Int) -> Bool {
  0 < one.edition < edition and edition <= (one.at_most else edition)
}

test "each edition gets the lowest limit of the tablets that may have moved on to it" (
  reports: List<TabletReport>,
  numbers: Set<Small>,
) {
  (fleet, known) = (fleet_of(reports), numbers.map(number => number + 1).sorted())
  expect lowest_limits(fleet, known) == known.filter_map(edition => {
    limits = fleet.filter(one => may_reach(one, edition)).map(one => Int(one.limit))
    limits.min().map(lowest => (edition, lowest))
  })
}

test "each tablet gets the first edition that it may have moved on to and can't afford" (
  reports: List<TabletReport>,
  costs: List<Small?>,
) {
  fleet = fleet_of(reports)
  prices = List.filled_by(costs.size, at => Price {
    edition: at + 1,
    cost: costs[at].map(cost => i128(cost)),
  })

  expect first_unaffordable(fleet, prices) == fleet.map(one => {
    within_reach = prices.filter(price => may_reach(one, price.edition))
    within_reach.filter(price => (price.cost else 99) > one.limit).first()
  })
}

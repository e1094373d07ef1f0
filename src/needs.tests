import ./samples { catalog, four_editions, names, update }

fn tablet(edition: Size, limit: Size) -> Tablet { Tablet { id: "t", edition, limit } }
fn holding(edition: Size, limit: Size) -> Holding { Holding { edition, limit } }

test "a tablet keeps its cheapest route, whether or not it can afford the catalog" {
  expect names(needed(four_editions(), 4, [holding(1, each(99, 100))])) == ["1-2", "2-4", "full-4"]
}

test "a catalog stays for new tablets when every tablet is up to date" {
  expect names(needed(four_editions(), 4, [holding(4, 0)])) == ["full-4"]
}

test "a tablet that can't afford its route keeps it, and is reported" {
  expect names(needed(four_editions(), 4, [holding(3, 8)])) == ["3-4", "full-4"]
  expect stranded(four_editions(), 4, [tablet(3, 8), tablet(3, 9)])
    == [Shortfall { tablet: tablet(3, 8), price: Price { edition: 3, cost: 9 } }]
}

test "an update that saves nothing over the catalog isn't kept" {
  files: List<File> = [catalog(5, 1), update(1, 5, 1)]
  expect names(needed(files, 5, [holding(1, 0)])) == ["full-5"]
}

test "a tablet that claims an edition from the future can only start afresh" {
  expect stranded(four_editions(), 4, [tablet(9999, 99)]).map(each_one => each_one.price.cost)
    == [some(100)]
}

type SmallEdition = Int where 0 <= it <= 6
type SmallSize = Int where 0 <= it <= 12
data Link { one: SmallEdition, other: SmallEdition, size: SmallSize }
data TabletReport { edition: SmallEdition, limit: SmallSize }

const model_newest = 5

fn files_of(links: [Link]) -> List<File> {
  var files = List<File>()
  for number, link in links.first_items(14) {
    (from, to) = (min(link.one, link.other), max(link.one, link.other))
    if from == to { continue }
    file = if from == 0 { catalog(to, link.size) } else { update(from, to, link.size) }
    files.push(File { ..file, name: "file-{number}" })
  }

  files
}

// Tries every sequence of downloads that moves a tablet forward.
fn model_cost(files: [File], edition: Int, is_first: Bool = true) -> Int? {
  if edition == model_newest { return 0 }
  files
    .filter(file => file.from == edition or (is_first and file.kind is :catalog))
    .filter_map(file => model_cost(files, file.to, false).map(rest => rest + file.size))
    .min()
}

// Whether a tablet at this edition pays just what it would have.
fn is_served(all: [File], kept: [File], edition: Int) -> Bool {
  model_cost(kept, edition) == model_cost(all, edition)
}

test "every tablet keeps its cheapest route, and no file that's kept could be spared" (
  links: List<Link>,
  reports: List<TabletReport>,
) {
  files = files_of(links)
  fleet = reports.map(report => holding(report.edition, report.limit))
  with_new = fleet + [holding(0, 0)]
  kept = needed(files, model_newest, fleet)

  expect with_new.all(t => is_served(files, kept, t.edition))
  for spared in kept {
    rest = kept.filter(file => file != spared)
    expect not with_new.all(t => is_served(files, rest, t.edition))
  }
}

test "just the tablets that can't afford a route are stranded" (
  links: List<Link>,
  report: TabletReport,
) {
  files = files_of(links)
  cost = model_cost(files, report.edition)
  found = stranded(files, model_newest, [tablet(report.edition, report.limit)])
  if cost is some(bytes) and bytes <= report.limit {
    expect found.is_empty()
  } else {
    expect found.size == 1 and found[0].price.cost == cost.map(bytes => i128(bytes))
  }
}

// A slow, plain version of the rules for choosing files, from README.md and NOTES.md. It lists
// every route, and shares no code with the program.
import ./index { File }
import ./tablets { Tablet }

// `stranded` has the tablets' ids, and `risks` has the report's whole lines.
pub data Choice {
  kept: List<File>,
  held: List<File>,
  stranded: List<Text>,
  risks: List<Text>,
  has_catalog: Bool,
}

// A day may have no price changes, but a catalog always has prices.
pub fn can_be_on_route(file: File) -> Bool { file.from is not none or file.size != 0 }

// Every sequence of downloads that takes a tablet to the newest edition. Edition 0 has nothing.
fn all_routes(files: [File], edition: Int, newest: Int, is_first: Bool = true) -> List<List<File>> {
  if edition == newest { return [[]] }
  var routes = List<List<File>>()
  for file in files.filter(can_be_on_route) {
    if file.from == edition or (is_first and file.kind is :catalog) {
      for rest in all_routes(files, file.to, newest, false) { routes.push([file] + rest) }
    }
  }

  routes
}

fn bytes(route: [File]) -> Int { route.sum(file => Int(file.size)) }

// Between routes that cost the same, a full catalog wins, and then the file that leads furthest.
fn best_route(files: [File], edition: Int, newest: Int) -> List<File>? {
  all_routes(files, edition, newest)
    .sorted_by(route => (bytes(route), route.map(file => (file.kind is :update, -file.to))))
    .first()
}

pub fn cost(files: [File], edition: Int, newest: Int) -> Int? {
  best_route(files, edition, newest).map(route => bytes(route))
}

pub fn can_afford(files: [File], edition: Int, newest: Int, limit: Int) -> Bool {
  cost(files, edition, newest) is some(total) and total <= limit
}

// The editions that this tablet may hold, earliest first.
pub fn may_hold(tablet: Tablet, known: [File], newest: Int) -> List<Int> {
  var editions: List<Int> = [tablet.edition]
  if tablet.edition == 0 { return editions }
  for later in tablet.edition + 1..=newest {
    if tablet.at_most is some(bound) and later > bound { break }
    if known.any(file => file.from == later or file.to == later) { editions.push(later) }
  }

  editions
}

fn risk_line(tablet: Tablet, known: [File], sound: [File], newest: Int) -> Text? {
  editions = may_hold(tablet, known, newest)
  edition = try editions.first_where(one => not can_afford(sound, one, newest, tablet.limit))
  if edition == tablet.edition { return none }
  start = "risk {tablet.id} at edition {edition}"
  total = cost(sound, edition, newest) else return "{start}: it has no route"
  "{start}: its cheapest route is {total} bytes, and its limit is {tablet.limit}"
}

pub fn choose(
  known: [File],
  listed: [File],
  sound: [File],
  newest: Int,
  fleet: [Tablet],
  named: [File],
) -> Choice {
  fresh = best_route(sound, 0, newest)
  var kept: List<File> = fresh else [], stranded = List<Text>()
  var held: List<File> = if fresh is none { best_route(known, 0, newest) else [] } else { [] }
  if fresh is none { kept.extend(listed.filter(file => sound.has(file))) }
  for tablet in fleet {
    for edition in may_hold(tablet, known, newest) {
      kept.extend(best_route(sound, edition, newest) else [])
      if can_afford(sound, edition, newest, tablet.limit) { continue }
      if edition == tablet.edition { stranded.push(tablet.id) }
      if cost(known, edition, newest) != cost(sound, edition, newest) {
        held.extend(best_route(known, edition, newest) else [])
      }
    }
  }

  kept.extend(named.filter(file => sound.has(file) and file.to <= newest))
  held.extend(named)
  Choice {
    kept: known.filter(file => kept.has(file)),
    held: known.filter(file => held.has(file) and not kept.has(file)),
    stranded,
    risks: fleet.filter_map(tablet => risk_line(tablet, known, sound, newest)),
    has_catalog: fresh is not none,
  }
}

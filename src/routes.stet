// Finds the cheapest chain of files from each edition to the newest.
import ./index { File }

// Whether some chain of these files leads from `at` to the newest edition in `budget` bytes or
// less.
pub spec fn has_chain(files: [File], at: Int, newest: Int, budget: Int) -> Bool {
  decreases newest - at

  if at >= newest { return at == newest and budget >= 0 }
  any file in files {
    file.start() == at and has_chain(files, file.to, newest, budget - file.size)
  }
}

// Each of these files leads on to the newest edition through the others, and none is an alternative
// to another.
pub spec fn are_single_chains(files: [File], newest: Int) -> Bool {
  every file in files {
    (file.to == newest or (file.to < newest and any next in files { next.start() == file.to }))
      and every other in files { other.start() != file.start() or other == file }
  }
}

// The first file of a chain, and the bytes in the whole chain.
pub data Hop { file: File, cost: i128 }

pub type Routes { pub readonly newest: Int, pub readonly hops: Map<Int, Hop> }

// The bytes in the cheapest chain from this edition, or none if there's no chain.
pub fn Routes.cost(self, at: Int) -> i128? {
  if at == @newest { 0 } else { @hops.get(at)?.cost }
}

// Each hop is one of these files, and leads to a chain that costs the rest.
pub spec fn Routes.is_made_of(self, files: [File]) -> Bool {
  every at, hop in @hops {
    files.has(hop.file)
      and hop.file.start() == at
      and at < @newest
      and @cost(hop.file.to) is some(rest)
      and hop.cost == hop.file.size + rest
  }
}

// Starting with this file is no cheaper than the chain that was found.
pub spec fn Routes.is_no_worse_than(self, file: File) -> Bool {
  if @cost(file.to) is some(rest) {
    @cost(file.start()) is some(cost) and cost <= file.size + rest
  }
}

pub fn cheapest(files: [File], newest: Int) -> Routes {
  claim result.newest == newest and result.is_made_of(files)
  claim every file in files { result.is_no_worse_than(file) }

  // Files only lead forward, so in this order an edition's cost is final before it's needed. A tie
  // goes to the file that leads furthest, and then by name, so that the index's order never
  // matters.
  var ordered = files.sorted_by(file => (-file.to, file.name[..]))
  ordered.sort_by(file => -file.start())

  var routes = Routes { newest, hops: Map() }
  for done, file in ordered {
    invariant routes.newest == newest and routes.is_made_of(files)
    invariant every i in 0..done { routes.is_no_worse_than(ordered[i]) }
    invariant every at, _ in routes.hops { done > 0 and at >= ordered[done - 1].start() }

    rest = routes.cost(file.to) else continue
    cost = rest + file.size
    if routes.cost(file.start()) is some(best) and best <= cost { continue }
    routes.hops[file.start()] = Hop { file, cost }
  }

  routes
}

// The chain from this edition, if there is one, begins with one of these files.
pub spec fn Routes.begins_in(self, files: Set<File>, at: Int) -> Bool {
  if @hops.get(at) is some(hop) { files.has(hop.file) }
}

// The files on the cheapest chains from these editions. Each is visited once, however many chains
// share it.
pub fn Routes.files_from(self, starts: [Int]) -> Set<File> {
  claim every start in starts { @begins_in(result, start) }
  claim every file in result { @begins_in(result, file.to) }
  claim every file in result {
    any at, hop in @hops {
      hop.file == file and (starts.has(at) or any earlier in result { earlier.to == at })
    }
  }

  claim result.is_empty() or any start in starts { @hops.has(start) }

  var files = Set<File>()
  for done, start in starts {
    var at = start
    while @hops.get(at) is some(hop) and not files.has(hop.file) {
      invariant every i in 0..done { @begins_in(files, starts[i]) }
      invariant at == start or @begins_in(files, start)
      invariant every file in files { file.to == at or @begins_in(files, file.to) }
      invariant at == start or any earlier in files { earlier.to == at }
      invariant every file in files {
        any from, first in @hops {
          first.file == file and (starts.has(from) or any earlier in files { earlier.to == from })
        }
      }

      files.add(hop.file)
      at = hop.file.to
    }
  }

  files
}

// No chain is cheaper than the one that was found.
pub proof fn none_is_cheaper(routes: Routes, files: [File], at: Int, budget: Int) {
  require every file in files { routes.is_no_worse_than(file) }
  require has_chain(files, at, routes.newest, budget)
  claim routes.cost(at) is some(cost) and cost <= budget
  decreases routes.newest - at

  if at < routes.newest {
    prove every file in files {
      if file.start() == at and has_chain(files, file.to, routes.newest, budget - file.size) {
        routes.cost(at) is some(cost) and cost <= budget
      }
    } by {
      none_is_cheaper(routes, files, file.to, budget - file.size)
    }
  }
}

// The cost that was found is a real chain's.
pub proof fn chain_exists(routes: Routes, files: [File], at: Int, budget: Int) {
  require routes.is_made_of(files)
  claim if routes.cost(at) is some(cost) and cost <= budget {
    has_chain(files, at, routes.newest, budget)
  }

  decreases routes.newest - at

  if routes.hops.get(at) is some(hop) {
    chain_exists(routes, files, hop.file.to, budget - hop.file.size)
  }
}

// A list that has all of `files_from` has the whole chain from each start.
pub proof fn chain_is_kept(
  routes: Routes,
  files: [File],
  found: Set<File>,
  kept: [File],
  at: Int,
  budget: Int,
) {
  require routes.is_made_of(files), routes.begins_in(found, at)
  require every file in found { routes.begins_in(found, file.to) }
  require every file in files {
    if found.has(file) { kept.has(file) }
  }

  require routes.cost(at) is some(cost) and cost <= budget
  claim has_chain(kept, at, routes.newest, budget)
  decreases routes.newest - at

  if routes.hops.get(at) is some(hop) {
    chain_is_kept(routes, files, found, kept, hop.file.to, budget - hop.file.size)
  }
}

pub proof fn more_files_keep_chain(few: [File], more: [File], at: Int, newest: Int, budget: Int) {
  require every file in few { more.has(file) }
  claim if has_chain(few, at, newest, budget) { has_chain(more, at, newest, budget) }
  decreases newest - at

  if at < newest {
    prove every file in few {
      if file.start() == at and has_chain(few, file.to, newest, budget - file.size) {
        has_chain(more, at, newest, budget)
      }
    } by {
      more_files_keep_chain(few, more, file.to, newest, budget - file.size)
    }
  }
}

pub proof fn hops_are_single_chains(routes: Routes, files: [File], found: Set<File>, kept: [File]) {
  require routes.is_made_of(files)
  require every file in found { kept.has(file) and routes.begins_in(found, file.to) }
  require every file in kept {
    found.has(file) and routes.hops.get(file.start())?.file == file
  }

  claim are_single_chains(kept, routes.newest)

  prove every file in kept {
    file.to == routes.newest
      or (routes.hops.get(file.to) is some(next)
        and kept.has(next.file)
        and next.file.start() == file.to)
  }
}

pub proof fn more_budget_keeps_chain(files: [File], at: Int, newest: Int, low: Int, high: Int) {
  require low <= high
  claim if has_chain(files, at, newest, low) { has_chain(files, at, newest, high) }
  decreases newest - at

  if at < newest {
    prove every file in files {
      if file.start() == at and has_chain(files, file.to, newest, low - file.size) {
        has_chain(files, at, newest, high)
      }
    } by {
      more_budget_keeps_chain(files, file.to, newest, low - file.size, high - file.size)
    }
  }
}

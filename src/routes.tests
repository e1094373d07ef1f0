import ./samples { catalog, names, update }

test "an update that skips editions is taken only if it's cheaper" {
  steps: List<File> = [update(1, 2, 5), update(2, 3, 5)]
  expect names(cheapest(steps + [update(1, 3, 9)], 3).files_from([1]).keys()) == ["1-3"]
  expect names(cheapest(steps + [update(1, 3, 11)], 3).files_from([1]).keys()) == ["1-2", "2-3"]
}

test "an older catalog and an update can beat the newest catalog" {
  routes = cheapest([catalog(3, 90), catalog(2, 70), update(2, 3, 5)], 3)
  expect routes.cost(index.no_edition) == 75
}

test "a dead end is no route" {
  routes = cheapest([update(1, 2, 5), update(3, 4, 5)], 4)
  expect routes.cost(1) is none and routes.files_from([1]).is_empty()
  expect routes.cost(4) == 0
}

test "a tie goes to the file that leads furthest, in any order" {
  files: List<File> = [update(1, 2, 5), update(2, 3, 5), update(1, 3, 10)]
  expect names(cheapest(files, 3).files_from([1]).keys()) == ["1-3"]
  expect cheapest(files, 3).files_from([1]) == cheapest(files.reversed(), 3).files_from([1])
}

test "the largest sizes don't overflow" {
  var files = List<File>()
  for from in 1..=1000 {
    files.push(File { ..update(from, from + 1, 0), size: 1 << 56 })
  }

  expect cheapest(files, 1001).cost(1) == i128(1 << 56) * 1000
}

fn tiler_for(rows: Size, columns: Size, tiles: Str) -> Tiler {
  Tiler.new(puzzle.parse("board\n" + "{".".repeat(columns)}\n".repeat(rows) + tiles))
}

fn count(edit tiler: Tiler, prefix: Prefix, skipped: List<Prefix> = []) -> Counts {
  expect tiler.obey(:search(prefix, skipped)).is_empty()
  some(:done(_, counts)) = tiler.work(10_000_000) else panic("these searches are small")
  counts
}

fn tilings(take tiler: Tiler) -> Text { "{count(edit tiler, []).by_name["tilings"]}" }

test "the counts are the published ones" {
  expect tilings(tiler_for(2, 10, "tile\n##")) == "89"
  expect tilings(tiler_for(6, 6, "tile\n##")) == "6728"
  expect tilings(tiler_for(3, 3, "tile\n##")) == "0"
  expect tilings(tiler_for(3, 3, "tile\n##\ntile\n#")) == "131"
  expect tilings(tiler_for(6, 6, "tile\n##\n#")) == "162"
  expect tilings(tiler_for(3, 3, "tile\n##\ntile once\n#")) == "18"
}

test "a patch that covers the board has one extension, and a board with no tiles has none" {
  expect tilings(Tiler.new(puzzle.parse("board\n##"))) == "1"
  expect tilings(tiler_for(2, 2, "")) == "0"
}

test "what's counted at a wrap-up and what's given away add up to the whole" {
  var tiler = tiler_for(4, 4, "tile\n##")
  whole = count(edit tiler, [])
  _ = tiler.obey(:search([], []))
  expect tiler.work(each(0..100)) is none
  [:give(gifts), :done(_, counted)] =
    tiler.obey(:wrap_up) else panic("it gives, and then it's done")
  expect count(edit tiler, [], gifts) == counted

  var total = copy counted
  for gift in gifts { total.add(count(edit tiler, gift)) }
  expect total == whole
}

test "a split gives the shallowest move, but never the last" {
  var tiler = tiler_for(2, 2, "tile\n##")
  expect tiler.obey(each(:split, :wrap_up)).is_empty()
  _ = tiler.obey(:search([], []))
  expect tiler.obey(:split) == [:give([[0]])]
  expect tiler.obey(:split) == [:give([])]
  expect tiler.obey(:search([], [])) fails :still_busy
}

test "a prefix that isn't in the search is refused" {
  var tiler = tiler_for(2, 2, "tile once\n##")
  prefixes: List<Prefix> = [[-1], [2], [0, 0], [0, 0, 0]]
  for prefix in prefixes { expect tiler.obey(:search(prefix, [])) fails :no_such_prefix }
}

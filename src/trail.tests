import random

fn collect(edit trail: Trail, edit paths: [Path]) {
  var marks = trail.marks()
  for path in paths { marks.keep(path) }
  renumbering = trail.compact(marks)
  for edit path in paths { path = renumbering.renumbered(path) }
}

test "collecting changes no live path" (seed: u64) {
  var rng = random.new(seed), trail = Trail.new(500)
  var paths = List.filled(8, Path.empty()), model = List.filled(8, List<u32>())
  for shape in 0..400 {
    (from, to) = (rng.below(8), rng.below(8))
    paths[to] = trail.fork(paths[from]).then(u32(shape))
    model[to] = model[from] + [u32(shape)]
    if rng.below(150) == 0 { collect(edit trail, edit paths) }
  }

  collect(edit trail, edit paths)
  expect paths.map(path => trail.shapes(path)) == model
}

test "collecting frees every node that no path needs" {
  var trail = Trail.new(500)
  fork = trail.fork(Path.empty())
  for _ in 0..200 { _ = trail.fork(fork.then(1)) }
  var paths = [trail.fork(fork.then(2)).then(3)]
  collect(edit trail, edit paths)
  expect trail.size() == 3 and trail.shapes(paths[0]) == [2, 3]

  collect(edit trail, edit paths[..0])
  expect trail.size() == 1
}

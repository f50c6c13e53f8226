import random
import ../tests/model { lattice_of_size, paths_from }
import ./tokens { columns_of }

test "the count is that of the model, which lists every path" (seed: Int) {
  var rng = random.new(seed)
  lattice = lattice_of_size(edit rng, each(0..6))
  paths = paths_from(lattice, lattice.start).size
  expect not has_more_paths(columns_of(lattice), paths)
  expect paths == 0 or has_more_paths(columns_of(lattice), paths - 1)
}

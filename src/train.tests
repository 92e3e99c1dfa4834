// Takes gears as (shaft, teeth), and returns ratios as (turns, tachometer turns).
fn solve(gears: [(Int, Int)], meshes: [(Int, Int)]) -> List<(Int, Int)> {
  ratios = shaft_ratios(
    gears.map(((shaft, teeth)) => Gear { shaft, teeth }),
    meshes.map(((first, second)) => Mesh { first, second }),
  )

  ratios.map(found => (Int(found.turns), Int(found.tach_turns)))
}

test "ratios multiply along the train, however its meshes are listed" {
  gears = [(0, 23), (1, 47), (1, 19), (2, 53)]
  meshes = each([(0, 1), (2, 3)], [(3, 2), (1, 0)])
  expect solve(gears, meshes) == [(1, 1), (23, 47), (437, 2491)]
}

test "twin countershafts are accepted only if they agree" {
  shared_gears = [(0, 20), (1, 40), (2, 40), (1, 15), (3, 45)]
  meshes = [(0, 1), (0, 2), (3, 4), (5, 4)]
  expect solve(shared_gears[..] + [(2, 15)], meshes) == [(1, 1), (1, 2), (1, 2), (1, 6)]
  expect solve(shared_gears[..] + [(2, 16)], meshes) fails :conflicting_mesh(3)
}

test "a train that can't be solved is refused" {
  expect solve([], []) fails :no_gears
  expect solve([(0, 6), (1, each(5, 0, -1))], [(0, 1)]) fails :too_few_teeth(1)
  expect solve([(0, 20), (each(-1, 2), 30)], [(0, 1)]) fails :bad_shaft_number(1)
  expect solve([(0, 20), (1, 30)], [(0, each(-1, 0, 2))]) fails :bad_mesh(0)
  expect solve([(0, 20), (1, 30)], []) fails :shaft_not_driven(1)
}

test "a ratio that's too large is refused, and not rounded" {
  gears = [(0, 1 << 40), (1, 7), (1, 1 << 40), (2, 7)]
  expect solve(gears, [(0, 1), (2, 3)]) fails :ratio_too_large(1)
}

import random

// Takes gears as (shaft, teeth), and returns ratios as (turns, tachometer turns).
fn solve(gears: [(Int, Int)], meshes: [(Int, Int)]) -> List<(Int, Int)> {
  ratios = shaft_ratios(
    gears.map(((shaft, teeth)) => Gear { shaft, teeth }),
    meshes.map(((first, second)) => Mesh { first, second }),
  )

  ratios.map(found => (Int(found.turns), Int(found.tach_turns)))
}

test "ratios multiply along the train, however its meshes are listed" {
  gears = [(0, 23), (1, 47), (1, 19), (2, 53)]
  meshes = each([(0, 1), (2, 3)], [(3, 2), (1, 0)])
  expect solve(gears, meshes) == [(1, 1), (23, 47), (437, 2491)]
}

test "a branching train is accepted, and refused if any one mesh is left out" (seed: u32) {
  var rng = random.new(seed), gears = List<Gear>(), meshes = List<Mesh>()
  shaft_count = rng.between(2, 8)
  for shaft in 1..shaft_count {
    pair = [rng.below(shaft), shaft].map(each => Gear { shaft: each, teeth: rng.between(6, 99) })
    driver = rng.below(2)
    meshes.push(Mesh { first: gears.size + driver, second: gears.size + 1 - driver })
    gears.extend(pair)
  }

  rng.shuffle(edit meshes)
  expect shaft_ratios(gears, meshes).size == shaft_count

  // The shaft that this mesh drove has the lowest number of those that are cut off.
  lost = meshes.remove(0)
  cut_off = gears[max(lost.first, lost.second)].shaft
  expect shaft_ratios(gears, meshes) fails :shaft_not_driven(shaft) and shaft == cut_off
}

test "twin countershafts are accepted only if they agree" {
  shared_gears = [(0, 20), (1, 40), (2, 40), (1, 15), (3, 45)]
  meshes = [(0, 1), (0, 2), (3, 4), (5, 4)]
  expect solve(shared_gears[..] + [(2, 15)], meshes) == [(1, 1), (1, 2), (1, 2), (1, 6)]
  expect solve(shared_gears[..] + [(2, 16)], meshes) fails :conflicting_mesh(3)
}

test "a train that can't be solved is refused" {
  expect solve([], []) fails :no_gears
  expect solve([(0, 6), (1, each(5, 0, -1))], [(0, 1)]) fails :too_few_teeth(1)
  expect solve([(0, 20), (each(-1, 2), 30)], [(0, 1)]) fails :bad_shaft_number(1)
  expect solve([(0, 20), (1, 30)], [(0, each(-1, 0, 2))]) fails :bad_mesh(0)
  expect solve([(0, 20), (1, 30)], []) fails :shaft_not_driven(1)
}

test "a ratio that's too large is refused, and not rounded" {
  gears = [(0, 1 << 40), (1, 7), (1, 1 << 40), (2, 7)]
  expect solve(gears, [(0, 1), (2, 3)]) fails :ratio_too_large(1)
}

test "a ratio that fits is accepted, whichever way round its last mesh is listed" {
  var gears = List<(Int, Int)>(), meshes = List<(Int, Int)>()
  for shaft in 0..9 {
    gears.extend([(shaft, 97), (shaft + 1, 101)])
    meshes.push((2 * shaft, 2 * shaft + 1))
  }

  meshes[8] = each((16, 17), (17, 16))
  expect solve(gears, meshes)[9] == (97.pow(9), 101.pow(9))
}

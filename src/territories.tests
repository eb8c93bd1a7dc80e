import random
import ./model { Floor, unreachable }

fn flooded(plan: Plan, spots: [u32]) -> Territories {
  var territories = Territories.new(plan)
  territories.flood(plan, spots)
  territories
}

fn links_of(plan: Plan, spots: [u32]) -> List<Link> {
  var links = List<Link>()
  flooded(plan, spots).for_each_link(plan, link => links.push(link))
  links
}

fn random_spots(floor: Floor, edit rng: random.Rng) -> List<u32> {
  odds = 2 + rng.below(12)
  cells = List.filled_by(floor.tiles.size, cell => u32(cell))
  cells.filter(cell => floor.tiles[cell].ground != :wall and rng.below(odds) == 0)
}

test "a walk goes around a wall" {
  plan = Plan.parse("a#a\na#a\naaa")
  expect flooded(plan, [0]).steps[2] == 6
  expect links_of(plan, [0, 2]) == [Link { a: 0, b: 1, steps: 6.0 }]
}

test "each cell goes to the first of its nearest spots" (seed: Int) {
  var rng = random.new(seed)
  floor = model.random_floor(edit rng)
  plan = floor.plan()

  // An earlier flood has to leave no trace.
  var territories = flooded(plan, random_spots(floor, edit rng))
  spots = random_spots(floor, edit rng)
  territories.flood(plan, spots)

  walks = spots.map(spot => floor.walks_from(spot))
  for cell in 0..floor.tiles.size {
    if walks.find_min_by(walk => walk[cell]) is some(owner) and walks[owner][cell] < unreachable {
      expect territories.owners[cell] == owner and territories.steps[cell] == walks[owner][cell]
    } else {
      expect territories.owners[cell] == nobody
    }
  }
}

test "no link is a shortcut, and each spot has one to its nearest neighbor" (seed: Int) {
  var rng = random.new(seed)
  floor = model.random_floor(edit rng)
  spots = random_spots(floor, edit rng)
  links = links_of(floor.plan(), spots)
  for i, spot in spots {
    walks = floor.walks_from(spot)
    expect links.all(link => link.a != i or link.steps >= F32(walks[spots[link.b]]))

    nearest = spots.filter(other => other != spot).map(other => walks[other]).min() else unreachable
    shortest = links.filter(link => link.a == i or link.b == i).min_by(link => link.steps)
    expect (shortest?.steps else F32(unreachable)) == F32(nearest)
  }
}

import random
import ./model { Floor, unreachable }

fn flooded(plan: Plan, sites: [u32]) -> Territories {
  var territories = Territories.new(plan)
  territories.flood(plan, sites)
  territories
}

fn links_of(plan: Plan, sites: [u32]) -> List<Link> {
  var links = List<Link>()
  flooded(plan, sites).for_each_link(plan, link => links.push(link))
  links
}

fn random_sites(floor: Floor, edit rng: random.Rng) -> List<u32> {
  odds = 2 + rng.below(12)
  cells = List.filled_by(floor.tiles.size, cell => u32(cell))
  cells.filter(cell => floor.tiles[cell].ground != :wall and rng.below(odds) == 0)
}

test "a walk goes around a wall" {
  plan = Plan.parse("a#a\na#a\naaa")
  expect flooded(plan, [0]).steps[2] == 6
  expect links_of(plan, [0, 2]) == [Link { a: 0, b: 1, steps: 6.0 }]
}

test "each cell goes to the first of its nearest sites" (seed: Int) {
  var rng = random.new(seed)
  floor = model.random_floor(edit rng)
  plan = floor.plan()

  // An earlier flood has to leave no trace.
  var territories = flooded(plan, random_sites(floor, edit rng))
  sites = random_sites(floor, edit rng)
  territories.flood(plan, sites)

  walks = sites.map(site => floor.walks_from(site))
  for cell in 0..floor.tiles.size {
    if walks.find_min_by(walk => walk[cell]) is some(owner) and walks[owner][cell] < unreachable {
      expect territories.owners[cell] == owner and territories.steps[cell] == walks[owner][cell]
    } else {
      expect territories.owners[cell] == nobody
    }
  }
}

test "no link is a shortcut, and each site has one to its nearest neighbor" (seed: Int) {
  var rng = random.new(seed)
  floor = model.random_floor(edit rng)
  sites = random_sites(floor, edit rng)
  links = links_of(floor.plan(), sites)
  for i, site in sites {
    walks = floor.walks_from(site)
    expect links.all(link => link.a != i or link.steps >= F32(walks[sites[link.b]]))

    nearest = sites.filter(other => other != site).map(other => walks[other]).min() else unreachable
    shortest = links.filter(link => link.a == i or link.b == i).min_by(link => link.steps)
    expect (shortest?.steps else F32(unreachable)) == F32(nearest)
  }
}

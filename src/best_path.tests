import random

fn total(offers: [Offer], path: [Zone]) -> Int {
  var sum = 0, from = Zone.intro
  for at, zone in path {
    sum += offers[at].enter[Int(from)][Int(zone)] + offers[at].stay[Int(zone)]
    from = zone
  }

  sum
}

fn all_paths(size: Int) -> List<List<Zone>> {
  if size == 0 { return [[]] }
  all_paths(size - 1).flat_map(path => Zone.all.map(zone => path + [zone]))
}

test "the choices and their losses match a search of every path" (seed: u64) {
  var rng = random.new(seed), offers = List<Offer>()
  for _ in 0..rng.below(5) {
    var offer = Offer { stay: [0; zone_count], enter: [[0; zone_count]; zone_count] }
    for to in 0..zone_count {
      offer.stay[to] = rng.below(5)
      for from in 0..zone_count { offer.enter[from][to] = -rng.below(5) }
    }

    offers.push(offer)
  }

  choices = choose(offers)
  paths = all_paths(offers.size)
  best = try paths.map(path => total(offers, path)).max()
  expect choices.size == offers.size
  expect total(offers, choices.map(choice => choice.zone)) == best
  for at, choice in choices {
    for zone in Zone.all {
      through = try paths.filter(path => path[at] == zone).map(path => total(offers, path)).max()
      expect choice.loss[Int(zone)] == best - through
    }
  }
}

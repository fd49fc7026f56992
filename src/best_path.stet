// Chooses a zone for every block at once, so that each block's neighbors have a say in it. This is
// Viterbi's algorithm, run in both directions to learn how close each choice was.

// A post has an intro until its recipe begins. Any story after that is an interlude.
pub type Zone = intro | ingredients | steps | notes | interlude

pub const zone_count = 5

// The points that one block offers: `stay[zone]` for being in a zone, and `enter[from][to]` for
// getting there from the zone of the block before. The first block follows an intro.
pub data Offer { stay: [Int; zone_count], enter: [[Int; zone_count]; zone_count] }

// `loss[zone]` is how many points the best path would lose if it had to go through that zone.
pub data Choice { zone: Zone, loss: [Int; zone_count] }

pub fn choose(offers: [Offer]) -> List<Choice> {
  ahead = points_ahead(offers)
  var choices = List<Choice>(), behind = [0; zone_count], zone = Zone.intro
  for at, offer in offers {
    previous = behind
    for to in 0..zone_count {
      arrival = if at == 0 {
        offer.enter[Int(Zone.intro)][to]
      } else {
        highest(from => previous[from] + offer.enter[from][to])
      }

      behind[to] = arrival + offer.stay[to]
    }

    // Following on from the last choice keeps to one path when several tie.
    from = Int(zone)
    zone = Zone.all.max_by(
      to => offer.enter[from][Int(to)] + offer.stay[Int(to)] + ahead[at][Int(to)]
    ) else panic("there are zones")

    best = highest(to => behind[to] + ahead[at][to])
    var loss = [0; zone_count]
    for to in 0..zone_count { loss[to] = best - behind[to] - ahead[at][to] }
    choices.push(Choice { zone, loss })
  }

  choices
}

// For each block and zone, returns the most points that the blocks after it can add.
fn points_ahead(offers: [Offer]) -> List<[Int; zone_count]> {
  var ahead = List.filled(offers.size, [0; zone_count])
  for at in reverse 1..offers.size {
    for from in 0..zone_count {
      ahead[at - 1][from] =
        highest(to => offers[at].enter[from][to] + offers[at].stay[to] + ahead[at][to])
    }
  }

  ahead
}

fn highest(points: fn(Int) -> Int) -> Int {
  var best = points(0)
  for zone in 1..zone_count { best = max(best, points(zone)) }
  best
}

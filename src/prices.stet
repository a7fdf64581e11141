// A quick way to show that jobs can't fit. Put any price on a unit of each source. If the jobs,
// each in its cheapest source, cost more than all of the room is worth, no arrangement fits them.
// That holds for any prices, so poor ones only make the search slower.
import ./packing { Job }

// Rounding mustn't make an exact fit look too large.
const rounding_margin = 1.0 + 1e-9

pub data Prices {
  per_unit: List<F64>,
  slack: F64,  // The worth of the room, less the jobs' cost. If it's negative, they can't fit.
}

// `step` is the largest fraction by which a price moves in the first round. Later ones move less.
pub data Tuning { rounds: Int, step: F64 }

// A first guess, by which every source is worth the same.
pub fn even(rooms: [Int]) -> List<F64> { rooms.map(room => 1.0 / F64(room + 1)) }

// Looks for prices that leave little slack, by raising those of the sources that are in demand.
pub fn tune(start: [F64], jobs: [Job], open: [Size], rooms: [Int], tuning: Tuning) -> Prices {
  var per_unit = copy start, loads = List.filled(rooms.size, 0.0)
  var best = Prices { per_unit, slack: 0.0 }, best_fullness = -1.0
  for round in 0..tuning.rounds {
    cost = cheapest_loads(per_unit, jobs, open, rooms, edit loads)
    var worth = 0.0
    for source, room in rooms { worth += per_unit[source] * F64(room) }

    slack = worth * rounding_margin - cost
    if slack < 0.0 or worth == 0.0 { return Prices { per_unit, slack } }
    if cost / worth > best_fullness {
      best_fullness = cost / worth
      best = Prices { per_unit, slack }
    }

    left = 1.0 - F64(round) / F64(tuning.rounds)
    step = tuning.step * left * left
    for source, room in rooms {
      if room == 0 {
        per_unit[source] = 0.0
        continue
      }

      // Dividing by the worth keeps prices from drifting toward infinity in a deep search.
      excess = (loads[source] / F64(room) - cost / worth).clamp(-1.0, 1.0)
      per_unit[source] = per_unit[source] / worth * (1.0 + step * excess)
    }
  }

  best
}

// Sends each open job to its cheapest source, and returns what they all cost. That's infinite if
// one of them fits nowhere.
fn cheapest_loads(
  per_unit: [F64],
  jobs: [Job],
  open: [Size],
  rooms: [Int],
  edit loads: [F64],
) -> F64 {
  for edit load in loads { load = 0.0 }

  var total = 0.0
  for at in open {
    job = jobs[at]
    var least = F64.infinity(), chosen = 0
    for source, room in rooms {
      if job.costs[source] is some(cost) and cost <= room and F64(cost) * per_unit[source] < least {
        least = F64(cost) * per_unit[source]
        chosen = source
      }
    }

    if least == F64.infinity() { return least }
    loads[chosen] += F64(job.times * job.cost(chosen))
    total += F64(job.times) * least
  }

  total
}

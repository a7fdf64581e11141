import random

const plenty = 100_000_000

// Tries every source for every occasion.
fn can_fit(occasions: [List<Size?>], rooms: [Int]) -> Bool {
  [costs, ..] = occasions else return true
  for source, cost in costs {
    var after = copy rooms
    after[source] -= cost else continue
    if after[source] >= 0 and can_fit(occasions[1..], after) { return true }
  }

  false
}

fn expect_valid(jobs: [Job], rooms: [Size], counts: Counts) {
  var used = List.filled(rooms.size, 0)
  for at, job in jobs {
    expect counts[at].sum() == job.times
    for source, count in counts[at] {
      if count > 0 {
        used[source] += count * (job.costs[source] else panic("it can't go there"))
      }
    }
  }

  for source, room in rooms { expect used[source] <= room }
}

test "the search finds a way exactly when trying everything does" {
  var rng = random.new(1), found = 0
  for _ in 0..3000 {
    rooms = List.filled_by(rng.between(1, 4), _ => Size(rng.below(25)))
    jobs = List.filled_by(rng.between(1, 5), _ => Job {
      times: rng.below(4),
      costs: rooms.map(_ => if rng.chance(0.2) { none } else { some(Size(rng.below(12))) }),
    })

    occasions = jobs.flat_map(job => List.filled(job.times, job.costs))
    answer = search(jobs, rooms, plenty)
    if can_fit(occasions, rooms) {
      :found(counts) = answer else panic("a way was missed")
      expect_valid(jobs, rooms, counts)
      found += 1
    } else {
      expect answer == :impossible
    }
  }

  expect 1000 < found < 2500  // Both answers are well represented.
}

// The least money that the jobs can be done for, by keeping each way to leave the siblings' hours.
fn least_money(jobs: [Job], hours: [Size]) -> Size {
  var states = Map<List<Size>, Size>()
  states[copy hours] = 0
  for job in jobs {
    for _ in 0..job.times {
      var next = Map<List<Size>, Size>()
      for left, spent in states {
        for source in 0..=left.size {
          var after = copy left, total = spent
          cost = job.costs[source] else continue
          if source == left.size {
            total += cost
          } else if cost <= left[source] {
            after[source] -= cost
          } else {
            continue
          }

          next[after] = min(total, next.get(after) else total)
        }
      }

      states = next
    }
  }

  states.values().min() else panic("every job can be hired out")
}

// These have enough jobs for the search to reach one position twice, with different money left.
test "a longer list of jobs fits in the least money that it can be done for, and in no less" {
  var rng = random.new(2)
  for _ in 0..300 {
    hours = List.filled_by(rng.between(1, 3), _ => Size(rng.between(5, 15)))
    jobs = List.filled_by(rng.between(6, 12), _ => Job {
      times: rng.between(1, 2),
      costs: List.filled_by(
        hours.size + 1,
        at => some(Size(rng.between(2, if at < hours.size { 6 } else { 99 }))),
      ),
    })

    least = least_money(jobs, hours)
    :found(counts) = search(jobs, hours + [least], plenty) else panic("a way was missed")
    expect_valid(jobs, hours + [least], counts)
    if least > 0 {
      expect search(jobs, hours + [Size(least - 1)], plenty) == :impossible
    }
  }
}

test "a search that's too deep for the stack gives up, and doesn't call the jobs impossible" {
  jobs = List.filled(1100, Job { times: 1, costs: [1, 1, none] })
  expect search(jobs, [600, 600, 0], plenty) == :gave_up
}

test "a tight fit is found where the largest-first rule fails" {
  jobs = [Job { times: 2, costs: [3, 3, none] }, Job { times: 4, costs: [2, 2, none] }]
  expect search(jobs, [7, 7, 0], plenty) == :found([[1, 1, 0], [2, 2, 0]])
}

test "a search that runs out of effort doesn't call the jobs impossible" {
  expect search([Job { times: 2, costs: [3, 3, none] }], [3, 3, 0], 1) == :gave_up
}

// A month's visits for four siblings, who live 0, 0.5, 1 and 2 hours away.
fn month_of_visits() -> List<Job> {
  [(75, 28), (100, 12), (150, 8), (200, 8), (250, 4), (300, 4)].map(((hours, times)) => Job {
    times,
    costs: [Size(hours), Size(hours + 50), Size(hours + 100), Size(hours + 200), none],
  })
}

test "a month of 64 visits takes little effort, whether it fits or not" {
  var fits = 0
  for hours in 2000..4000 by 25 {
    rooms: List<Size> = [hours, hours, hours, hours, 0]
    match search(month_of_visits(), rooms, 2_000_000) {
      :found(counts) => {
        expect_valid(month_of_visits(), rooms, counts)
        fits += 1
      }
      :impossible => expect fits == 0  // More hours never make it harder.
      :gave_up => panic("it gave up at {hours}")
    }
  }

  expect 0 < fits < 80
}

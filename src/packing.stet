// Searches for a way to fit jobs into limited sources. To the planner, the sources are each
// sibling's hours, and last of all the family's money.
//
// This is bin packing, so an exact answer can take very long. The search is exact until it has
// spent the effort that it's allowed, and then it says that it gave up.
import ./prices

// Prices are tuned at length before the search, and a little more before each job. These numbers
// gave up least often on random families of three to eight siblings.
const first_tuning = prices.Tuning { rounds: 200, step: 0.5 }
const later_tuning = prices.Tuning { rounds: 12, step: 0.1 }

pub data Job {
  times: Size,
  costs: List<Size?>,  // What one occasion takes from each source, or none if it can't go there.
}

// For each job, how many of its occasions go to each source.
pub type Counts = List<List<Size>>

// What a search comes back with.
pub type Answer = found(Counts) | impossible | gave_up

// Looks for counts that place every occasion of every job. A unit of effort is about one look at
// one job's cost in one source.
pub fn search(jobs: [Job], rooms: [Size], effort: Int) -> Answer {
  require rooms.size > 0

  var state = Search {
    jobs: copy jobs,
    rooms: rooms.map(room => Int(room)),
    counts: List.filled(jobs.size, List.filled(rooms.size, Size(0))),
    effort_left: effort,
  }

  var open = List<Size>()
  for at, job in jobs {
    if job.times == 0 { continue }
    match job.sources_within(rooms)[..] {
      [] => return :impossible
      [source] => if not state.try_put(at, source, job.times) { return :impossible }
      else => open.push(at)
    }
  }

  // Large jobs go first, since small ones can fill the gaps that they leave.
  open.sort_by(at => -jobs[at].least_time())
  start = prices.tune(prices.even(state.rooms), jobs, open, state.rooms, first_tuning)
  is_found = state.place_all(open, start.per_unit) catch _ { return :gave_up }
  if is_found { :found(state.counts) } else { :impossible }
}

// The sources that have room for at least one occasion.
pub fn Job.sources_within(self, rooms: [Int]) -> List<Size> {
  var sources = List<Size>()
  for source, room in rooms {
    if @costs[source] is some(cost) and cost <= room { sources.push(source) }
  }

  sources
}

// The cost in a source that the job is known to be able to use.
pub fn Job.cost(self, source: Size) -> Size {
  @costs[source] else panic("a job only goes to a source that can take it")
}

// How many occasions, up to `wanted`, fit in this much of a source.
pub fn Job.most_that_fit(self, source: Size, room: Int, wanted: Size) -> Size {
  cost = @costs[source] else return 0
  if cost == 0 { wanted } else { min(wanted, room / cost) }
}

// Every job that has a choice of sources can go to a sibling.
fn Job.least_time(self) -> Int {
  @costs[..@costs.size - 1].filter_map(cost => cost).min() else panic("it can go to a sibling")
}

type OutOfEffort {}

type Search {
  jobs: List<Job>,
  rooms: List<Int>,  // What's left of each source.
  counts: Counts,
  effort_left: Int,

  // For each position that has failed, the most money that it failed with.
  dead_ends: Map<List<Int>, Int> = Map(),
}

fn Search.spend(edit self, effort: Int) {
  if effort > @effort_left { fail OutOfEffort {} }
  @effort_left -= effort
}

// A negative count takes occasions back.
fn Search.put(edit self, job: Size, source: Size, count: Int) {
  @rooms[source] -= count * @jobs[job].cost(source)
  @counts[job][source] += count
}

fn Search.try_put(edit self, job: Size, source: Size, count: Size) -> Bool {
  if @jobs[job].most_that_fit(source, @rooms[source], count) < count { return false }
  @put(job, source, count)
  true
}

// Places all of the open jobs, or returns false and leaves the counts as they were. `guess` is
// the prices that suited the position before this one.
fn Search.place_all(edit self, open: [Size], guess: [F64]) -> Bool {
  [job, ..] = open else return true
  @spend(open.size * @rooms.size)

  rooms = @usable_rooms(open)
  money = rooms[rooms.size - 1]
  var position = copy rooms[..rooms.size - 1]
  position.push(open.size)
  if @dead_ends.get(position) is some(failed_with) and money <= failed_with { return false }

  @spend(later_tuning.rounds * open.size * rooms.size)
  tuned = prices.tune(guess, @jobs, open, rooms, later_tuning)
  if tuned.slack >= 0.0 {
    choices = @jobs[job].choices(rooms, tuned.per_unit)
    if @spread(open, @jobs[job].times, choices, tuned.per_unit, tuned.slack) { return true }
  }

  @dead_ends[position] = money
  false
}

// Leaves out the room that the open jobs couldn't use, so that more positions turn out the same.
fn Search.usable_rooms(self, open: [Size]) -> List<Int> {
  List.filled_by(@rooms.size, source => {
    room = @rooms[source]
    var step = 0, wanted = 0
    for job in open {
      if @jobs[job].costs[source] is some(cost) and cost <= room {
        step = step.gcd(cost)
        wanted = min(room, wanted + cost * @jobs[job].times)
      }
    }

    if step == 0 { 0 } else { wanted - wanted % step }
  })
}

// A source for a job, and how much dearer one occasion is there than in its cheapest source.
data Choice { source: Size, waste: F64 }

// The cheapest comes first.
fn Job.choices(self, rooms: [Int], per_unit: [F64]) -> List<Choice> {
  var choices = @sources_within(rooms)
    .map(source => Choice { source, waste: F64(@cost(source)) * per_unit[source] })

  choices.sort_by(choice => choice.waste)
  cheapest = choices[0].waste
  for edit choice in choices { choice.waste -= cheapest }
  choices
}

// Tries each way to spread `left` occasions of the first open job over `choices` that wastes no
// more than `slack`, and then to place the other jobs.
fn Search.spread(
  edit self,
  open: [Size],
  left: Size,
  choices: [Choice],
  per_unit: [F64],
  slack: F64,
) -> Bool {
  max_depth 2000  // A search that would outgrow the stack gives up.

  if left == 0 { return @place_all(open[1..], per_unit) }

  job = open[0]
  for at, choice in choices {
    @spend(choices.size)
    if choice.waste * F64(left) > slack { break }

    source = choice.source
    later = choices[at + 1..]
    fit_later =
      later.sum(other => @jobs[job].most_that_fit(other.source, @rooms[other.source], left))
    most = @jobs[job].most_that_fit(source, @rooms[source], left)
    for count in reverse max(left - fit_later, 1)..most + 1 {
      @put(job, source, count)
      if @spread(open, left - count, later, per_unit, slack - choice.waste * F64(count)) {
        return true
      }

      @put(job, source, -count)
    }
  }

  false
}

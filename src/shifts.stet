// Searches for shifts of tasks, among the siblings and hired help, that lower the strain. It never
// changes what's covered.
import ./hiring
import ./household { Household }
import ./rota { Given, Rota }
import ./strain

// In a chain of shifts, each receiver passes something else on, so a swap is a chain of two.
const longest_chain = 3

// The most occasions of a task that one shift moves, unless it's to make room in a trade.
const largest_lot = 3

// Splitting the cash looks at each sibling about this many times.
const strain_effort = 50

// Some occasions of one job, going from one source to another.
data Shift { job: Size, from: Size, to: Size, count: Size }

// What a round of shifts is for.
pub type Aim =
  | lighten_all      // Anything may move, and everyone's load counts.
  | hire_cheap_help  // The parent's load is left out, so no dear help may be hired.
  | keep_cheap_help  // It counts again, but can't be lightened by passing cheap help over.

pub type Shifter {
  pub rota: Rota,
  family: read Household,
  effort_left: Int,  // All of the rounds share this.
  aim: Aim = :lighten_all,
  strain: F64 = 0.0,  // As the aim measures it.
}

pub fn Shifter.new(take rota: Rota, family: Household, effort: Size) -> Shifter {
  Shifter { rota, family, effort_left: effort }
}

// Stops when no chain of shifts or trade lowers the strain. Once the effort is spent, it only tries
// single shifts.
pub fn Shifter.pursue(edit self, aim: Aim) {
  @aim = aim
  @strain = @strain_of(@rota.given())

  // Longer chains are far more numerous, so they wait until shorter ones have done what they can.
  var length = 1
  while length <= longest_chain {
    before = @strain
    var chain = List<Shift>()
    for source in 0..@rota.limits.size { @try_chains(edit chain, source, length) }
    if length == 2 { @try_trades() }
    length = if @strain < before { 1 } else { length + 1 }
  }
}

fn Shifter.strain_of(self, given: Given) -> F64 {
  strain.of(given, @family, with_parent: @aim != :hire_cheap_help)
}

// Whether a shift suits the aim, as part of a change that leaves this many cents spent.
fn Shifter.allows(self, shift: Shift, spent: Size) -> Bool {
  match @aim {
    :lighten_all => true

    // Dear help mustn't be hired by way of a sibling who lives further off, either.
    :hire_cheap_help =>
      not @is_worth_doing(shift.job, shift.from) or @is_worth_doing(shift.job, shift.to)

    :keep_cheap_help => shift.to == @rota.purse()
      or @is_worth_doing(shift.job, shift.to)
      or spent >= @family.parent.money.units
  }
}

// Whether a source is a sibling whose time for a job can't be hired for less than it's worth.
fn Shifter.is_worth_doing(self, job: Size, source: Size) -> Bool {
  source != @rota.purse() and not hiring.is_cheap(@rota, job, source, @family)
}

// Tries each way to continue `chain` from a source, until it has `length` shifts.
fn Shifter.try_chains(edit self, edit chain: List<Shift>, from: Size, length: Size) {
  for shift in shifts_from(@rota, from) {
    if length > 1 and @effort_left <= 0 { return }
    if chain.any(earlier => earlier.job == shift.job) { continue }

    chain.push(shift)
    if chain.size < length {
      @try_chains(edit chain, shift.to, length)
    } else {
      while @try_shifts(chain) {}
    }

    chain.truncate(chain.size - 1)
  }
}

// In a trade, whoever receives a shift passes on any number of other occasions, as in one long stay
// for a month of errands. They all go to one place, which may be where the shift came from.
fn Shifter.try_trades(edit self) {
  for from in 0..@rota.limits.size {
    for first in shifts_from(@rota, from) {
      for onward in 0..@rota.limits.size {
        if onward == first.to { continue }
        while @effort_left > 0 and @try_trade(first, onward) {}
      }
    }
  }
}

// Passes on one more occasion at a time, and makes the first such trade that lowers the strain.
fn Shifter.try_trade(edit self, first: Shift, onward: Size) -> Bool {
  @effort_left -= @rota.jobs.size
  var room = @rota.room(onward)
  if onward == first.from { room += first.count * @rota.jobs[first.job].cost(onward) }

  var trade: List<Shift> = [first]
  for job in jobs_to_pass(@rota, first.to, onward) {
    most = @rota.jobs[job].most_that_fit(onward, room, @rota.counts[job][first.to])
    if job == first.job or most == 0 { continue }

    trade.push(Shift { job, from: first.to, to: onward, count: 0 })
    for count in 1..=most {
      trade[trade.size - 1].count = count
      @effort_left -= trade.size
      if @try_shifts(trade) { return true }
    }

    room -= most * @rota.jobs[job].cost(onward)
  }

  false
}

// The jobs that one source could pass to another. The first frees the most for what it takes up.
fn jobs_to_pass(rota: Rota, from: Size, to: Size) -> List<Size> {
  var jobs = List<Size>()
  for at, job in rota.jobs {
    if rota.counts[at][from] > 0 and job.costs[to] is not none { jobs.push(at) }
  }

  // Only free help costs nothing, and then the other cost doesn't, so this is never 0/0.
  jobs.sort_by(at => F64(rota.jobs[at].cost(to)) / F64(rota.jobs[at].cost(from)))
  jobs
}

// Every shift out of a source, whether or not there's room for it.
fn shifts_from(rota: Rota, from: Size) -> List<Shift> {
  var shifts = List<Shift>()
  for job, row in rota.counts {
    for count in 1..=min(row[from], largest_lot) {
      for to, cost in rota.jobs[job].costs {
        if to != from and cost is not none { shifts.push(Shift { job, from, to, count }) }
      }
    }
  }

  shifts
}

// Makes these shifts, which are of different jobs, if together they fit and lower the strain.
fn Shifter.try_shifts(edit self, shifts: [Shift]) -> Bool {
  @effort_left -= @rota.used.size
  var used = copy @rota.used
  for shift in shifts {
    if @rota.counts[shift.job][shift.from] < shift.count { return false }
    used[shift.from] -= shift.count * @rota.jobs[shift.job].cost(shift.from)
    used[shift.to] += shift.count * @rota.jobs[shift.job].cost(shift.to)
  }

  if shifts.any(shift => used[shift.to] > @rota.limits[shift.to]) { return false }
  if not shifts.all(shift => @allows(shift, used[@rota.purse()])) { return false }

  @effort_left -= used.size * strain_effort
  after = @strain_of(@rota.given_for(used))
  if after >= @strain { return false }

  @strain = after
  for shift in shifts { @rota.move(shift.job, shift.from, shift.to, shift.count) }
  true
}

// The jobs that have been taken on so far, and where each occasion goes.
import ./household { Hours, Money, Need, Sibling }
import ./packing { Counts, Job }

// The sources are each sibling's time, in hundredths of an hour, and then the purse, in cents.
pub type Rota {
  pub readonly limits: List<Size>,
  pub readonly used: List<Size>,
  pub readonly jobs: List<Job> = [],  // Each counts only the occasions that are covered.
  pub readonly counts: Counts = [],
  pub readonly is_money_held: Bool = false,  // What's unspent is kept for an essential need.
}

// What an arrangement asks of the family.
pub data Given {
  hours: List<Hours>,  // Each sibling's, with travel, in the household's order.
  money: Money,        // All that's spent, whoever pays it.
}

// Whether all of a job was taken on, and if not, whether the rest is known not to fit.
pub type Fit = all_fit | no_room | gave_up

pub fn job_for(need: Need, siblings: [Sibling]) -> Job {
  var costs = siblings.map(sibling => need.hours_for(sibling).map(hours => Size(hours.units)))
  costs.push(need.price().map(price => Size(price.units)))
  Job { times: need.times(), costs }
}

pub fn Rota.new(siblings: [Sibling], cents: Size) -> Rota {
  var limits = siblings.map(sibling => Size(sibling.hours.units))
  limits.push(cents)
  Rota { limits, used: List.filled(limits.size, Size(0)) }
}

pub fn Rota.purse(self) -> Size { @limits.size - 1 }

pub fn Rota.room(self, source: Size) -> Size { @limits[source] - @used[source] }

pub fn Rota.given(self) -> Given { @given_for(@used) }

// What would be given if the rota took this much from each source.
pub fn Rota.given_for(self, used: [Size]) -> Given {
  Given {
    hours: used[..@purse()].map(hundredths => Hours.units(hundredths)),
    money: Money.units(used[@purse()]),
  }
}

// Takes on as many of the job's occasions as can fit. Earlier jobs may be moved to make room, but
// they're never dropped.
pub fn Rota.add(edit self, job: Job, effort: Int) -> Fit {
  at = @jobs.size
  @jobs.push(Job { ..job, times: 0 })
  @counts.push(List.filled(@limits.size, Size(0)))
  @fill_gaps(at, job.times)

  // Bisects between what's covered and the fewest occasions that are known to be too many.
  var too_many = job.times + 1, fit = Fit.all_fit
  while @jobs[at].times + 1 < too_many {
    times = if fit is :all_fit { job.times } else { (@jobs[at].times + too_many) / 2 }
    var wanted = copy @jobs
    wanted[at].times = times
    match packing.search(wanted, @limits, effort) {
      :found(counts) => @adopt(counts)
      :impossible => {
        too_many = times
        fit = :no_room
      }
      :gave_up => {
        too_many = times
        fit = :gave_up
      }
    }
  }

  fit
}

// Rearranges the jobs to spend as little as the search can find, and allows no more from then on.
pub fn Rota.hold_money(edit self, effort: Int) {
  purse = @purse()
  @use_least(purse, copy @limits, effort)
  @limits[purse] = @used[purse]
  @is_money_held = true
}

// Undoes `hold_money`, given the cents that the rota began with.
pub fn Rota.release_money(edit self, cents: Size) {
  @limits[@purse()] = cents
  @is_money_held = false
}

// Rearranges the jobs until the search can't take less from any source without taking more from
// another.
pub fn Rota.trim(edit self, effort: Int) {
  for source in 0..@limits.size {
    if @used[source] == 0 { continue }

    // There's seldom anything to save, and one search can show that.
    var limits = copy @used
    limits[source] -= 1
    if @try_within(limits, effort) { @use_least(source, limits, effort) }
  }
}

// Bisects for the least that one source has to give, with the others kept within `limits`.
fn Rota.use_least(edit self, source: Size, take limits: List<Size>, effort: Int) {
  var least = 0
  while least < @used[source] {
    limits[source] = (least + @used[source]) / 2
    if not @try_within(limits, effort) { least = limits[source] + 1 }
  }
}

// Rearranges the jobs to fit these limits, if the search finds a way.
fn Rota.try_within(edit self, limits: [Size], effort: Int) -> Bool {
  :found(counts) = packing.search(@jobs, limits, effort) else return false
  @adopt(counts)
  true
}

// The caller sees to it that the sources end up within their limits.
pub fn Rota.move(edit self, job: Size, from: Size, to: Size, count: Size) {
  @put(job, from, -count)
  @put(job, to, count)
}

// What would be given with one occasion moved, or none if there's none to move or it can't fit.
pub fn Rota.given_after_move(self, job: Size, from: Size, to: Size) -> Given? {
  if @jobs[job].most_that_fit(to, @room(to), @counts[job][from]) == 0 { return none }

  var used = copy @used
  used[from] -= @jobs[job].cost(from)
  used[to] += @jobs[job].cost(to)
  @given_for(used)
}

// Takes on what fits without moving anything, which is all that most months need.
pub fn Rota.fill_gaps(edit self, job: Size, wanted: Size) {
  for source in 0..@limits.size {
    count = @jobs[job].most_that_fit(source, @room(source), wanted - @jobs[job].times)
    if count > 0 { @put(job, source, count) }
  }
}

// A negative count takes occasions away.
fn Rota.put(edit self, job: Size, source: Size, count: Int) {
  @counts[job][source] += count
  @jobs[job].times += count
  @used[source] += count * @jobs[job].cost(source)
}

fn Rota.adopt(edit self, counts: Counts) {
  for job, row in counts {
    for source, count in row {
      change = count - @counts[job][source]
      if change != 0 { @put(job, source, change) }
    }
  }
}

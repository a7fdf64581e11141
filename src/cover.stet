// Decides which needs are covered: the essential ones first, and each list in its own order.
import ./balance
import ./household { Household, Need }
import ./rota { Fit, Rota, job_for }

// Why some of a need is uncovered.
pub type Reason =
  | no_room       // No arrangement fits it in beside earlier needs, and any money that's held.
  | held_back     // It's optional, and what it would use is kept for an uncovered essential need.
  | search_limit  // No arrangement was found in the effort allowed, though there may be one.

// The rota has a job for each need. A need that's fully covered has no reason.
pub data Cover { rota: Rota, reasons: List<Reason?> }

// This isn't told of the optional needs, so they can't affect what it covers.
pub fn essentials(family: Household, effort: Size) -> Cover {
  require family.optional.is_empty()

  cents = family.funds().units
  var cover = Cover { rota: Rota.new(family.siblings, cents), reasons: [] }
  for need in family.essential {
    cover.reasons.push(reason_for(cover.rota.add(job_for(need, family.siblings), effort)))
  }

  loop {
    if cover.should_hold_money(family) { cover.rota.hold_money(effort) }
    if not cover.is_all_held(family) { return cover }

    // Saving money and balancing can free the room that the search didn't find. So they're done
    // now, while a need that it gave up on can still take that room ahead of the optional ones.
    cover.rota = balance.improve(cover.rota, family, effort)
    cover.rota.release_money(cents)
    if not cover.use_leftovers(family.essential) { return cover }
  }
}

// Adds the optional needs to a cover of the essential ones.
pub fn Cover.add_optional(edit self, family: Household, effort: Int) {
  is_all_held = @is_all_held(family)
  for need in family.optional {
    var job = job_for(need, family.siblings)
    is_price_held = @rota.is_money_held and need.price() is some(price) and price > 0
    if is_price_held { job.costs[@rota.purse()] = none }
    if is_all_held { job.costs = job.costs.map(_ => none) }

    reason = reason_for(@rota.add(job, effort))
    is_held = reason == :no_room and (is_price_held or is_all_held)
    @reasons.push(if is_held { :held_back } else { reason })
  }
}

// Evens out the loads, once every need has been added.
pub fn Cover.balance(edit self, family: Household, effort: Size) {
  if @is_all_held(family) { return }  // `essentials` has balanced all that's covered.

  loop {
    @rota = balance.improve(@rota, family, effort)
    if not @use_leftovers(family.needs()) { return }
  }
}

// What's left may be too little for the essential need, but it brings the family closer to it.
fn Cover.should_hold_money(self, family: Household) -> Bool {
  for at, need in family.essential {
    if @reasons[at] is not none and need.price() is not none { return true }
  }

  false
}

// If an essential need might have fit, anything that's given out could be taking its place.
fn Cover.is_all_held(self, family: Household) -> Bool {
  @reasons[..family.essential.size].has(:search_limit)
}

// Gives the room that's left to the needs that the search gave up on. Returns whether any fit.
fn Cover.use_leftovers(edit self, needs: [Need]) -> Bool {
  var has_grown = false
  for at, need in needs {
    if @reasons[at] != :search_limit { continue }

    before = @rota.jobs[at].times
    @rota.fill_gaps(at, need.times())
    if @rota.jobs[at].times > before { has_grown = true }
    if @rota.jobs[at].times == need.times() { @reasons[at] = none }
  }

  has_grown
}

fn reason_for(fit: Fit) -> Reason? {
  match fit {
    :all_fit => none
    :no_room => :no_room
    :gave_up => :search_limit
  }
}

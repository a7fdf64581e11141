// Decides which needs are covered: the essential ones first, and each list in its own order.
import ./household { Household, Need, Sibling }
import ./rota { Fit, Rota, job_for }

// Why some of a need is uncovered.
pub type Reason =
  | no_room       // No arrangement fits it in beside the needs that come before it.
  | held_back     // It's optional, and what it would use is kept for an uncovered essential need.
  | search_limit  // No arrangement was found in the effort allowed, though there may be one.

// The rota has a job for each need. A need that's fully covered has no reason.
pub data Cover { rota: Rota, reasons: List<Reason?> }

// This isn't told of the optional needs, so they can't affect what it covers.
pub fn essentials(needs: [Need], siblings: [Sibling], cents: Size, effort: Int) -> Cover {
  var cover = Cover { rota: Rota.new(siblings, cents), reasons: [] }
  for need in needs {
    cover.reasons.push(reason_for(cover.rota.add(job_for(need, siblings), effort)))
  }

  cover
}

// Adds the optional needs to a cover of the essential ones.
pub fn Cover.add_optional(edit self, family: Household, effort: Int) {
  // What's left may be too little for the essential need, but it brings the family closer to it.
  var is_money_held = false
  for at, need in family.essential {
    if @reasons[at] is not none and need.price() is not none { is_money_held = true }
  }

  // If an essential need might have fit, anything that's given out now could be taking its place.
  is_all_held = @reasons.has(:search_limit)

  if is_money_held { @rota.hold_money(effort) }
  for need in family.optional {
    var job = job_for(need, family.siblings)
    is_price_held = is_money_held and need.price() is some(price) and price > 0
    if is_price_held { job.costs[@rota.purse()] = none }
    if is_all_held { job.costs = job.costs.map(_ => none) }

    reason = reason_for(@rota.add(job, effort))
    is_held = reason == :no_room and (is_price_held or is_all_held)
    @reasons.push(if is_held { :held_back } else { reason })
  }
}

fn reason_for(fit: Fit) -> Reason? {
  match fit {
    :all_fit => none
    :no_room => :no_room
    :gave_up => :search_limit
  }
}

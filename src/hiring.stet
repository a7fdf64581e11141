// The rules for hired help that outrank the strain, which by itself can get them wrong.
import ./household { Household, Money }
import ./rota { Given, Rota }
import ./shares
import ./strain

// Whether hiring out one occasion costs less than this sibling's time for it is worth, with travel.
pub fn is_cheap(rota: Rota, job: Size, sibling: Size, family: Household) -> Bool {
  price = rota.jobs[job].costs[rota.purse()] else return false
  price * 100 < rota.jobs[job].cost(sibling) * family.hour_value.units
}

// Whether a sibling has an occasion with cheap help, while the parent has money to put toward it.
pub fn is_passing_over(rota: Rota, family: Household) -> Bool {
  if parent_can_add(rota, family) == 0 { return false }

  for job in 0..rota.jobs.size {
    for sibling in 0..family.siblings.size {
      if has_cheap_turn(rota, job, sibling, family) { return true }
    }
  }

  false
}

// Whether this sibling does an occasion of the job that cheap help could do.
fn has_cheap_turn(rota: Rota, job: Size, sibling: Size, family: Household) -> Bool {
  rota.counts[job][sibling] > 0 and is_cheap(rota, job, sibling, family)
}

// Drops help that relieves nobody, and hires cheap help with what the parent has left. Returns
// whether anything changed.
pub fn apply_rules(edit rota: Rota, family: Household) -> Bool {
  before = copy rota.counts
  for job in 0..rota.jobs.size {
    drop_needless_help(edit rota, job, family)
    hire_cheap_help(edit rota, job, family)
  }

  rota.counts != before
}

fn drop_needless_help(edit rota: Rota, job: Size, family: Household) {
  while better_than_help(rota, job, family) is some(sibling) {
    rota.move(job, rota.purse(), sibling, 1)
  }
}

fn hire_cheap_help(edit rota: Rota, job: Size, family: Household) {
  for sibling in 0..family.siblings.size {
    while should_hire(rota, job, sibling, family) { rota.move(job, sibling, rota.purse(), 1) }
  }
}

// A sibling who could take over a hired occasion, lowering someone's burden and raising nobody's.
// Of several, it's the one that leaves the least strain.
fn better_than_help(rota: Rota, job: Size, family: Household) -> Size? {
  var best: Size? = none, least = F64.infinity()
  for sibling in 0..family.siblings.size {
    done = rota.given_after_move(job, rota.purse(), sibling) else continue
    if not is_lighter(burdens(done, family), burdens(rota.given(), family)) { continue }

    after = strain.of(done, family)
    if after < least {
      least = after
      best = sibling
    }
  }

  best
}

// Each sibling's burden, and then the parent's cash.
fn burdens(given: Given, family: Household) -> List<Money> {
  divided = shares.divide(family, given.money, given.hours)
  divided.siblings.map(share => share.burden()) + [divided.parent]
}

fn is_lighter(one: [Money], other: [Money]) -> Bool {
  one != other and every at in 0..one.size { one[at] <= other[at] }
}

// If the parent can only pay a part, it depends on what paying the rest does to the siblings.
fn should_hire(rota: Rota, job: Size, sibling: Size, family: Household) -> Bool {
  if not has_cheap_turn(rota, job, sibling, family) { return false }
  hired = rota.given_after_move(job, sibling, rota.purse()) else return false

  cents = parent_can_add(rota, family)
  if rota.jobs[job].cost(rota.purse()) <= cents { return true }
  cents > 0
    and strain.of(hired, family, with_parent: false)
      < strain.of(rota.given(), family, with_parent: false)
}

// The cents that the parent offered and hasn't spent, or 0 if money is held.
fn parent_can_add(rota: Rota, family: Household) -> Size {
  if rota.is_money_held { return 0 }
  max(family.parent.money.units - rota.used[rota.purse()], 0)
}

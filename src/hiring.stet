// The rules for hired help that outrank the strain, which by itself can get them wrong.
import ./balance
import ./household { Household }
import ./packing { Job }
import ./rota { Rota }

// Whether hiring out one occasion costs less than this sibling's time for it is worth, with travel.
pub fn is_cheap(job: Job, sibling: Size, family: Household) -> Bool {
  price = job.costs[family.siblings.size] else return false
  price * 100 < job.cost(sibling) * family.hour_value.units
}

// Whether a sibling has an occasion with cheap help, while the parent has money to put toward it.
pub fn is_passing_over(rota: Rota, family: Household) -> Bool {
  if parent_can_add(rota, family) == 0 { return false }

  for at, job in rota.jobs {
    for sibling in 0..family.siblings.size {
      if rota.counts[at][sibling] > 0 and is_cheap(job, sibling, family) { return true }
    }
  }

  false
}

// Spends what the parent has left on cheap help. Returns whether any was hired.
pub fn hire_cheap(edit rota: Rota, family: Household) -> Bool {
  var has_hired = false
  for job in 0..rota.jobs.size {
    for sibling in 0..family.siblings.size {
      while should_hire(rota, job, sibling, family) {
        rota.move(job, sibling, rota.purse(), 1)
        has_hired = true
      }
    }
  }

  has_hired
}

// If the parent can only pay a part, it depends on what paying the rest does to the siblings.
fn should_hire(rota: Rota, job: Size, sibling: Size, family: Household) -> Bool {
  used = rota.used_after_move(job, sibling, rota.purse()) else return false
  if not is_cheap(rota.jobs[job], sibling, family) { return false }

  cents = parent_can_add(rota, family)
  if rota.jobs[job].cost(rota.purse()) <= cents { return true }
  cents > 0
    and balance.strain(family, used, with_parent: false)
      < balance.strain(family, rota.used, with_parent: false)
}

// The cents that the parent offered and hasn't spent, or 0 if money is held.
fn parent_can_add(rota: Rota, family: Household) -> Size {
  if rota.limits[rota.purse()] < family.funds().units { return 0 }
  max(family.parent.money.units - rota.used[rota.purse()], 0)
}

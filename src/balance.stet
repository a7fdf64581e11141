// The passes that make the loads lighter and more even, in their order. None of them changes what's
// covered. Each rule is kept by one of them:
// - The loads are light and even: `Shifter.pursue`, which lowers the strain.
// - No hours or money could be saved for free: `Rota.trim`.
// - No cheap help is passed over, and no needless help is hired: `hiring.apply_rules`.
// - What's carried doesn't make the plan worse: `improve`, which compares whole arrangements.
//
// A shift can break the second and third rules, so every arrangement ends with `save_and_rehire`.
import ./hiring
import ./household { Household }
import ./rota { Given, Rota }
import ./shifts { Shifter }
import ./strain

// Trimming searches once for each source in every plan, so each search gets less of the effort.
const trim_divisor = 10

// Finds a good arrangement, which isn't always the best. What's carried can lead the shifts to a
// dead end, so the arrangement that the family would have with nothing carried is the one to beat.
pub fn improve(take rota: Rota, family: Household, effort: Size) -> Rota {
  steered = arrange(rota, family, effort)
  if family.siblings.all(sibling => sibling.carried == 0) { return steered }

  usual = arrange(rota, family.without_carried(), effort)
  if is_as_good(steered.given(), usual.given(), family) { return steered }

  from_usual = arrange(usual, family, effort)
  if is_as_good(from_usual.given(), usual.given(), family) { return from_usual }

  // Hiring by the rules can leave even that worse. Then the tasks stay where they usually are, but
  // what's carried changes who pays, so the rules for hiring have to be applied again.
  save_and_rehire_until_stable(usual, family, effort)
}

// Spreading the hours more evenly doesn't make up for heavier burdens here.
fn is_as_good(one: Given, other: Given, family: Household) -> Bool {
  strain.of(one, family) <= strain.of(other, family)
    and strain.of(one, family, with_hours: false) <= strain.of(other, family, with_hours: false)
}

// Evens out the loads, and then keeps the rules for saving and hiring.
fn arrange(take rota: Rota, family: Household, effort: Size) -> Rota {
  var shifter = Shifter.new(rota, family, effort)
  shifter.pursue(:lighten_all)

  // The strain counts the parent's load, so it may have spared their money at the siblings' cost.
  if hiring.is_passing_over(shifter.rota, family) {
    shifter.pursue(:hire_cheap_help)

    // The siblings' lighter loads may no longer justify dear help.
    shifter.pursue(:keep_cheap_help)
  }

  has_rehired = save_and_rehire(edit shifter.rota, family, effort)
  if not has_rehired { return shifter.rota }

  // A change in what's hired can leave the loads uneven, so they get one more round of shifts.
  shifter.pursue(:keep_cheap_help)
  save_and_rehire_until_stable(shifter.rota, family, effort)
}

// Makes the savings that take many changes at once, which only the exact search finds, and then
// applies the rules for hiring. Returns whether those changed anything.
fn save_and_rehire(edit rota: Rota, family: Household, effort: Size) -> Bool {
  rota.trim(effort / trim_divisor)
  hiring.apply_rules(edit rota, family)
}

// A saving can call for a change in what's hired, which can allow another saving. Each change
// lowers the total of the burdens, or keeps it and saves hours, so this ends.
fn save_and_rehire_until_stable(take rota: Rota, family: Household, effort: Size) -> Rota {
  while save_and_rehire(edit rota, family, effort) {}
  rota
}

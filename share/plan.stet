// What's to be done to the greens. A ballot's result is the first plan, and an amendment replaces
// it.
import ./period { Period }

pub type Plan = aerate(Period) | called_off

// What an amendment did to the credits. The notice and the letter both say this.
pub table effect_on_credits(plan: Plan, moves_credit: Bool) -> Str {
  _           | false => "The credits stay as they were, because a later ballot had already opened."
  :aerate(_)  | true  => "Each member is credited with their points in this recovery period, in place of their earlier credit."
  :called_off | true  => "With the work called off, this ballot credits no points."
}

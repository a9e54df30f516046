// What's to be done to the greens. A ballot's result is the first plan, and an amendment replaces it.
import ./period { Period }

pub type Plan = aerate(Period) | called_off

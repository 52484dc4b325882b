// How far the surrounding fluid moves each face.

must only panic explicitly

import ../geometry/exact { Reach, max_reach }
import ./habit { Form }

// Each face moves outward at its form's rate times (saturation - 1).
pub data Fluid {
  // Your own name for these conditions, such as a color. What grows now is banded with it.
  label: Int,
  // The crystal grows above 1, rests at 1, and dissolves below 1. Pure solvent is 0.
  saturation: F64,
  // One for each of the mineral's forms, in millimeters a second. None may be negative.
  rates: List<F64>,
}

// Why a step was refused.
pub type BadStep =
  // This has the number of rates that are needed.
  | wrong_rate_count(Size)
  // This has the rate's position.
  | bad_rate(Size)
  | bad_saturation
  | bad_duration
  | too_large

pub BadStep is Shown {
  fn text(self) -> Text {
    match self {
      :wrong_rate_count(needed) => "the fluid needs {needed.with_noun("rate", "rates")}"
      :bad_rate(at) => "rates[{at}] is negative or isn't finite"
      :bad_saturation => "the saturation is negative or isn't finite"
      :bad_duration => "the time is negative or isn't finite"
      :too_large => "the crystal would grow too large to measure"
    }
  }
}

pub spec fn Fluid.is_usable(self, form_count: Int, seconds: F64) -> Bool {
  @rates.size == form_count
    and 0.0 <= @saturation < F64.infinity()
    and 0.0 <= seconds < F64.infinity()
    and every rate in @rates { 0.0 <= rate < F64.infinity() }
}

fn is_amount(number: F64) -> Bool { number.is_finite() and number >= 0.0 }

pub fn Fluid.check(self, form_count: Size, seconds: F64) fails BadStep {
  if @rates.size != form_count { fail :wrong_rate_count(form_count) }
  if @rates.find_where(rate => not is_amount(rate)) is some(at) { fail :bad_rate(at) }
  if not is_amount(@saturation) { fail :bad_saturation }
  if not is_amount(seconds) { fail :bad_duration }
}

// Where each form's faces have got to, to the nearest step. `leftover` has the fraction of a step
// that each is still owed, without which a slow face would never move in short frames.
pub data Progress { reach: List<Reach>, leftover: List<F64> }

// Moves each form's faces, whether or not they'd still bound the solid. The fluid has to have
// passed `check`, and the time has to be more than 0.
pub fn Fluid.push(self, forms: [Form], take progress: Progress, seconds: F64) -> Progress {
  if progress.reach.size != forms.size or progress.leftover.size != forms.size {
    panic("each form has a reach and a leftover")
  }

  for at, form in forms {
    rate = @rates.get(at) else panic("the fluid was checked")
    owed = rate * (@saturation - 1.0) * seconds * form.reach_per_mm + progress.leftover[at]

    // A half goes to the even number, so that a leftover never moves a face by itself.
    whole = owed.round_half_even()

    // Beyond max_reach, a face misses the whole solid or cuts all of it off. So going no further
    // changes no shape, and a face can be as fast as the caller likes.
    steps = whole.to_int_clamped(-2 * max_reach, 2 * max_reach)
    progress.reach[at] = (progress.reach[at] + steps).clamp(-max_reach, max_reach)
    progress.leftover[at] = if owed.is_finite() { owed - whole } else { 0.0 }
  }

  progress
}

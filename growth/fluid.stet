// How far the surrounding fluid moves each face.

must only panic explicitly

part proofs/rounding

import ../geometry/exact { Reach, max_reach }
import ./habit { Form }
import ./reaches { holds }

// Each face moves outward at its form's rate times (saturation - 1).
pub data Fluid {
  // Your own name for these conditions, such as a color. What grows now is banded with it.
  label: Int,
  // The crystal grows above 1, rests at 1, and dissolves below 1. Pure solvent is 0.
  saturation: F64,
  // One for each of the mineral's forms, in millimeters a second. None may be negative.
  rates: List<F64>,
}

// Why a step was refused.
pub type BadStep =
  // This has the number of rates that are needed.
  | wrong_rate_count(Size)
  // This has the rate's position.
  | bad_rate(Size)
  | bad_saturation
  | bad_duration
  | too_large

pub BadStep is Shown {
  fn text(self) -> Text {
    match self {
      :wrong_rate_count(needed) => "the fluid needs {needed.with_noun("rate", "rates")}"
      :bad_rate(at) => "rates[{at}] is negative or isn't finite"
      :bad_saturation => "the saturation is negative or isn't finite"
      :bad_duration => "the time is negative or isn't finite"
      :too_large => "the crystal would grow too large to measure"
    }
  }
}

pub spec fn Fluid.is_usable(self, form_count: Int, seconds: F64) -> Bool {
  @rates.size == form_count
    and 0.0 <= @saturation < F64.infinity()
    and 0.0 <= seconds < F64.infinity()
    and every rate in @rates { 0.0 <= rate < F64.infinity() }
}

fn is_amount(number: F64) -> Bool { number.is_finite() and number >= 0.0 }

pub fn Fluid.check(self, form_count: Size, seconds: F64) fails BadStep {
  if @rates.size != form_count { fail :wrong_rate_count(form_count) }
  if @rates.find_where(rate => not is_amount(rate)) is some(at) { fail :bad_rate(at) }
  if not is_amount(@saturation) { fail :bad_saturation }
  if not is_amount(seconds) { fail :bad_duration }
}

// Where each form's faces have got to, to the nearest step. `leftover` has the fraction of a step
// that each is still owed, without which a slow face would never move in short frames.
pub data Progress { reach: List<Reach>, leftover: List<F64> }

pub spec fn Progress.fits(self, form_count: Int) -> Bool {
  @reach.size == form_count
    and @leftover.size == form_count
    and every fraction in @leftover { -0.5 <= fraction <= 0.5 }
}

// Whether each form's faces have moved by its rate, times the excess saturation, times the time.
pub spec fn Fluid.has_pushed(
  self,
  forms: [Form],
  from: Progress,
  to: Progress,
  seconds: F64,
) -> Bool {
  @rates.size == forms.size
    and from.fits(forms.size)
    and to.fits(forms.size)
    and every at, form in forms { has_moved_form(from, to, at, @steps(at, form, seconds)) }
}

pub spec fn Fluid.steps(self, at: Int, form: Form, seconds: F64) -> F64 {
  require 0 <= at < @rates.size

  @rates[at] * (@saturation - 1.0) * seconds * form.reach_per_mm
}

pub spec fn has_moved_form(from: Progress, to: Progress, at: Int, steps: F64) -> Bool {
  require from.fits(to.reach.size), to.fits(to.reach.size), 0 <= at < to.reach.size

  has_moved(from.reach[at], from.leftover[at], to.reach[at], to.leftover[at], steps)
}

// Whether a face has moved by some steps, or as far that way as a reach goes.
pub spec fn has_moved(from: Reach, was_owed: F64, to: Reach, is_owed: F64, steps: F64) -> Bool {
  any moved: Int {
    to == (from + moved).clamp(-max_reach, max_reach)
      and is_rounded(moved, was_owed, is_owed, steps)
  }
}

// Whether some whole steps, and the change in what's owed, add up to `steps`. Beyond 4e18 it's
// enough that they go farther than any crystal is wide.
pub spec fn is_rounded(moved: Int, was_owed: F64, is_owed: F64, steps: F64) -> Bool {
  (steps > 0.0 or moved <= 0)
    and (steps < 0.0 or moved >= 0)
    and if steps.abs() <= 4e18 {
      (F64(moved) + is_owed - was_owed - steps).abs() <= 1e-14 * (1.0 + steps.abs())
    } else {
      moved >= 3 << 60 or moved <= -(3 << 60)
    }
}

// Moves each form's faces, whether or not they'd still bound the solid.
pub fn Fluid.push(self, forms: [Form], take progress: Progress, seconds: F64) -> Progress {
  proved require @is_usable(forms.size, seconds), seconds > 0.0, progress.fits(forms.size)

  claim @has_pushed(forms, progress, result, seconds)
  claim if @saturation >= 1.0 {
    holds(result.reach, progress.reach)
  } else {
    holds(progress.reach, result.reach)
  }

  claim never panics

  spec from = progress
  for at, form in forms {
    invariant progress.fits(forms.size)
    invariant every done in 0..at {
      has_moved_form(from, progress, done, @steps(done, forms[done], seconds))
    }

    invariant if @saturation >= 1.0 {
      holds(progress.reach, from.reach)
    } else {
      holds(from.reach, progress.reach)
    }

    invariant every later in at..forms.size {
      progress.reach[later] == from.reach[later]
        and identical(progress.leftover[later], from.leftover[later])
    }

    steps = @rates[at] * (@saturation - 1.0) * seconds * form.reach_per_mm
    prove if @saturation >= 1.0 { steps >= 0.0 } else { steps <= 0.0 }
    (reach, leftover) = move_face(progress.reach[at], progress.leftover[at], steps)
    progress.reach[at] = reach
    progress.leftover[at] = leftover
  }

  progress
}

// Returns a face's new reach and leftover.
fn move_face(reach: Reach, leftover: F64, steps: F64) -> (Reach, F64) {
  proved require -0.5 <= leftover <= 0.5, not steps.is_nan()

  claim -0.5 <= result.1 <= 0.5 and has_moved(reach, leftover, result.0, result.1, steps)
  claim never panics

  // Beyond max_reach, a face misses the whole solid or cuts all of it off. So going no further
  // changes no shape, and a face can be as fast as the caller likes.
  owed = steps + leftover
  (whole, rest) = in_whole_steps(min(owed.abs(), F64(2 * max_reach)))
  (moved, left) = if owed < 0.0 { (-whole, -rest) } else { (whole, rest) }
  proof adds_up(leftover, steps, whole, rest, moved, left)
  ((reach + moved).clamp(-max_reach, max_reach), left)
}

// Returns the nearest whole number of steps, and what's left over. A half goes down, so that a
// leftover never moves a face by itself.
fn in_whole_steps(owed: F64) -> (Int, F64) {
  proved require 0.0 <= owed <= F64(2 * max_reach)

  claim 0 <= result.0 <= 2 * max_reach and -0.5 <= result.1 <= 0.5
  claim owed > 0.5 or result.0 == 0
  claim (F64(result.0) + result.1 - owed).abs() <= 1e-15 * (1.0 + owed)

  fraction = owed - owed.floor()
  whole = owed.floor().to_int_clamped(0, 2 * max_reach)
  if fraction > 0.5 { (whole + 1, fraction - 1.0) } else { (whole, fraction) }
}

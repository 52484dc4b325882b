// Measures how much of the crystal each form has laid down.

must only panic explicitly

import ../geometry/block { Block }
import ../geometry/exact { Reach }
import ../geometry/mesh
import ../geometry/ramp { Ramp }
import ../growth/fronts { Front }
import ../growth/habit { Habit, steps_per_mm }
import ../growth/sectors { Sectors, spell_fits }

// What all of one form's faces have laid down under one label, and is still there.
pub data Deposit {
  label: Int,
  // The position of the form in the mineral's list. This is none for the seed.
  form: Size?,
  // In cubic millimeters.
  volume: F64,
}

// Returns the seed, and then the rest by label and form, leaving out those with nothing.
pub fn measure(habit: Habit, sectors: Sectors) -> List<Deposit> {
  proved require sectors.sources.reach().size == habit.forms.size

  corners = mesh.build(habit.walls(sectors.sources.reach())).corners
  bounds = Block.new(ramp.extent_of(ramp.rounded(corners)))
  cubic_step = habit.lattice.volume() / steps_per_mm.powi(3)

  var deposits = List<Deposit>(), grown = Map<(Int, Size), F64>()
  for at, layer in sectors.sources.layers {
    proof spell_fits(sectors, at)
    match layer.tag {
      :seed(label) => {
        volume = volume_within(copy bounds, habit, layer.reach) * cubic_step
        deposits.push(Deposit { label, form: none, volume })
      }
      :spell(spell) => {
        moved = fronts.of(habit, spell, layer.reach)
        for front in moved {
          // By symmetry, one face can stand for its form.
          faces = habit.forms.get(front.form)?.faces else panic("a front is a face of some form")
          if front.start.indices != faces[0] { continue }

          one = volume_within(passed_last(copy bounds, front, moved), habit, layer.reach)
            * cubic_step
          grown.get_or_insert((spell.label, front.form), 0.0) += one * F64(faces.size)
        }
      }
    }
  }

  for entry in grown.entry_list().sorted_by(entry => entry.key) {
    deposits.push(Deposit { label: entry.key.0, form: entry.key.1, volume: entry.value })
  }

  deposits.retain(deposit => deposit.volume > 0.0)
  deposits
}

// Returns the part of a block that's ahead of where a front began, and that it would pass last.
fn passed_last(take part: Block, front: Front, moved: [Front]) -> Block {
  time = time_of(front)
  part.clip(Ramp.outside(front.start.reversed()))
  for other in moved { part.clip(time_of(other).minus(time)) }
  part
}

fn time_of(front: Front) -> Ramp { Ramp.outside(front.start).times(front.slowness) }

// It's in cubic steps.
fn volume_within(take part: Block, habit: Habit, reach: [Reach]) -> F64 {
  proved require reach.size == habit.forms.size

  for wall in habit.walls(reach) { part.clip(Ramp.outside(wall)) }
  part.volume()
}

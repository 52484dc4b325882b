// The faces that moved during a spell, and how long each took to get anywhere.

must only panic explicitly

import ../geometry/exact { Reach, Wall }
import ./habit { Habit }
import ./sectors { Spell }

// A point belongs to the front that passes it last.
pub data Front {
  form: Size,
  // Where it stood when the spell began.
  start: Wall,
  // The time that it took for each step, in a unit that all of the spell's fronts share.
  slowness: F64,
  // The time that it took to move by the margin.
  leeway: F64,
}

// Rates can be farther apart than floats can multiply. A face that's this many times faster or
// slower than the middle one lays down nothing that could be measured.
const max_pace = 1e200

// Returns the faces that may have something left of a spell which now has this reach. One that has
// vanished may be among them, since it passes every point before its neighbors do.
pub fn of(habit: Habit, spell: Spell, reach: [Reach]) -> List<Front> {
  proved require reach.size == habit.forms.size, spell.fits(reach.size)

  var moved = List<(Size, F64)>()
  for form, rate in spell.rates() {
    if rate > 0.0 and reach[form] > spell.origin[form] { moved.push((form, rate)) }
  }

  slowest = moved.map(((_, rate)) => rate).min() else return []
  fastest = moved.map(((_, rate)) => rate).max() else return []
  middle = slowest.sqrt() * fastest.sqrt()

  var fronts = List<Front>()
  for (form, rate) in moved {
    pace = (rate / middle).clamp(1.0 / max_pace, max_pace)
    slowness = 1.0 / (pace * habit.forms[form].reach_per_mm)
    leeway = F64(habit.forms[form].margin_steps) * slowness
    for indices in habit.forms[form].faces {
      start = Wall { indices, reach: spell.origin[form] }
      fronts.push(Front { form, start, slowness, leeway })
    }
  }

  fronts
}

// The single and paired substitutions that keep a shift within the limit.
import ./lineup { Lineup, changes, plays, replaced_count, swapped, total_class }
import ./plan { Plan, can_field }

// What the coach wants: to take a player off, to bring one on, or both.
pub data Move { off: Size? = none, on: Size? = none }

pub spec fn is_offerable(plan: Plan, at: Size, move: Move, four: Lineup) -> Bool {
  shift = plan.shifts.get(at) else return false
  can_field(plan, at, four)
    and 1 <= replaced_count(shift.lineup, four) <= 2
    and not (move.off is some(off) and four.has(off))
    and not (move.on is some(on) and not four.has(on))
}

// A lower place is higher on the list.
spec fn place(plan: Plan, from: Lineup, four: Lineup) -> (Int, Int) {
  (replaced_count(from, four), -total_class(four, plan.players))
}

// Returns the lineups that make this move by changing one or two players, that fit, and that hold
// nobody who's out. Singles come before pairs, and then those that use more of the limit come
// first.
pub fn offers(plan: Plan, at: Size, move: Move) -> List<Lineup> {
  require at < plan.shifts.size

  claim every four in result { is_offerable(plan, at, move, four) }
  claim every four: Lineup {
    if is_offerable(plan, at, move, four) { result.has(four) }
  }

  claim every i in 1..result.size {
    place(plan, plan.shifts[at].lineup, result[i - 1])
      <= place(plan, plan.shifts[at].lineup, result[i])
  }

  from = plan.shifts[at].lineup
  out = plan.who_is_out(at)
  var found = nearby(from, plan.players.size).filter(four => {
    plan.fits(four) and move.is_made_by(four) and not four.any(player => out[player])
  })

  found.sort_by(four => (changes(from, four), -plan.half_points(four)))
  found
}

fn Move.is_made_by(self, four: Lineup) -> Bool {
  if @off is some(off) and plays(four, off) { return false }
  if @on is some(on) { plays(four, on) } else { true }
}

// Returns each lineup that's one or two changes away, once.
fn nearby(from: Lineup, squad_size: Size) -> List<Lineup> {
  claim every four in result { 1 <= changes(from, four) <= 2 }
  claim every four: Lineup {
    if four[3] < squad_size and 1 <= changes(from, four) <= 2 { result.has(four) }
  }

  var found = List<Lineup>()
  for on in 0..squad_size {
    invariant every four in found { 1 <= changes(from, four) <= 2 }
    invariant every four: Lineup {
      if 1 <= changes(from, four) <= 2 and last_newcomer(from, four) < on { found.has(four) }
    }

    if plays(from, on) { continue }
    found.extend(singles(from, on))
    for partner in 0..on {
      invariant every four: Lineup {
        if 1 <= changes(from, four) <= 2 and is_listed_before(from, four, on, partner) {
          found.has(four)
        }
      }

      if not plays(from, partner) { found.extend(pairs(from, on, partner)) }
    }
  }

  found
}

spec fn first_newcomer(from: Lineup, four: Lineup) -> Int {
  if not plays(from, four[0]) { return four[0] }
  if not plays(from, four[1]) { return four[1] }
  if not plays(from, four[2]) { four[2] } else { four[3] }
}

spec fn last_newcomer(from: Lineup, four: Lineup) -> Int {
  if not plays(from, four[3]) { return four[3] }
  if not plays(from, four[2]) { return four[2] }
  if not plays(from, four[1]) { four[1] } else { four[0] }
}

// Says whether `nearby` has passed this lineup by the time it gets to `on` and `partner`.
spec fn is_listed_before(from: Lineup, four: Lineup, on: Int, partner: Int) -> Bool {
  last_newcomer(from, four) < on
    or (last_newcomer(from, four) == on
      and (changes(from, four) == 1 or first_newcomer(from, four) < partner))
}

fn singles(from: Lineup, on: Size) -> [Lineup; 4] {
  require not plays(from, on)

  claim every four in result { changes(from, four) == 1 }
  claim every four: Lineup {
    if changes(from, four) == 1 and last_newcomer(from, four) == on { result.has(four) }
  }

  [a, b, c, d] = from
  [swapped(from, a, on), swapped(from, b, on), swapped(from, c, on), swapped(from, d, on)]
}

fn pairs(from: Lineup, on: Size, partner: Size) -> [Lineup; 6] {
  require not plays(from, on), not plays(from, partner), on != partner

  claim every four in result { changes(from, four) == 2 }
  claim every four: Lineup {
    if changes(from, four) == 2
        and last_newcomer(from, four) == on
        and first_newcomer(from, four) == partner {
      result.has(four)
    }
  }

  [_, b, c, d] = from
  [without_a, without_b, without_c, _] = singles(from, on)
  [
    swapped(without_a, b, partner),
    swapped(without_a, c, partner),
    swapped(without_a, d, partner),
    swapped(without_b, c, partner),
    swapped(without_b, d, partner),
    swapped(without_c, d, partner),
  ]
}

// What holds of the departures that have been found for each leg, and why going back comes to an
// end.

part of legs

// Each leg before this one can be driven, after those before it.
spec fn can_reach(trip: Trip, leg: Int) -> Bool {
  opaque

  claim if leg == 0 { result }

  every earlier in 0..leg {
    any plan: Plan { trip.ends_a_leg(plan) and plan.leg() == earlier }
  }
}

spec fn begin_their_legs(trip: Trip, graph: StateGraph, departures: [List<Departure>]) -> Bool {
  every number, ways in departures { can_begin(Leg { trip, graph, number }, ways) }
}

// Each departure that doesn't rest on a guess leads back to the driven edges.
spec fn are_linked(driven: [EdgeId], departures: [List<Departure>]) -> Bool {
  every leg, ways in departures {
    every departure in ways {
      if departure.past is :known(_) {
        if leg == 0 {
          departure.plan.edges == driven
        } else {
          departure.follows(departures[leg - 1])
        }
      }
    }
  }
}

spec fn is_known(departures: [List<Departure>], leg: Int, chosen: Int) -> Bool {
  departures.get(leg) is some(ways)
    and ways.get(chosen) is some(departure)
    and departure.past is :known(_)
}

// Each guess was made by an earlier leg, which could be given more effort.
spec fn can_be_mended(departures: [List<Departure>], efforts: [Effort]) -> Bool {
  every leg, ways in departures {
    every departure in ways {
      if departure.past is :guessed(guesser) {
        guesser < min(leg, efforts.size) and efforts[guesser] < endless_effort
      }
    }
  }
}

spec fn effort_left(efforts: [Effort]) -> Int { efforts.sum(effort => endless_effort - effort) }

proof fn no_later_leg_ends(leg: Leg) {
  require leg.number >= 0, every plan: Plan { not leg.is_ended_by(plan) }

  claim every plan: Plan {
    if leg.trip.ends_a_leg(plan) { plan.leg() < leg.number }
  } by {
    if plan.leg() > leg.number { one_leg.has_ended_earlier_legs(leg, plan) }
  }
}

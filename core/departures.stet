// What one leg of a round hands on to the next. A leg begins from each state in which the one
// before may have ended, so a stop wipes no history.

part proofs/departures

import ./networks { EdgeId, ZoneId, are_in_order }
import ./proofs/cheapest { Bound }
import ./proofs/one_leg { Leg }
import ./proofs/trips { Score, score_of, viable_with_a_stop }
import ./routes { Plan }
import ./states { Price, StateId, fresh_state }

// One way to begin a leg. It's all that's kept of the search of the leg before.
pub data Departure {
  state: StateId,
  entered: List<ZoneId> = [],  // A stop opens its zones, so only the first leg can have any.
  price: Price,
  edge_count: u32 = 0,  // This leaves out those that were driven before the search.
  past: Past,
  plan: ProofOnly<Plan>,  // This means nothing if the past is guessed.
}

// Either the way here has been found, or it rests on a guess that was made at the end of some leg.
pub type Past = known(Trail) | guessed(leg: Size)

// A leg's edges, and which of its departures they lead on from.
pub data Trail { departure: u32 = 0, edges: List<EdgeId> = [] }

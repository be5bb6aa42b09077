// Turns the visits that reach a leg's target into departures for the next leg, and guesses at those
// that are too far away to wait for. core/legs.stet says why it may guess.

part of search

// How much work a leg may do, in looking for more ways into its stop.
pub type Effort = Int where 1 <= it <= endless_effort

// No search can do this much work, so a leg with this effort never guesses.
pub const endless_effort = 1 << 57

// Returns the best way to end the leg, as a departure for what follows, or none if it can't end.
pub fn Search.best_next_departure(edit self, departures: [Departure]) -> Departure? {
  proved require @is_on_its_leg() and identical(@departures, departures)
  proved require @is_under_way() and @has_reported([])
  claim @is_on_its_leg()
    and identical(@leg, old @leg)
    and identical(@departures, departures)
    and @is_under_way()
  claim if result is some(best) {
    best.ends(@leg) and best.follows(departures) and best.is_first_to_end(@leg)
  } else {
    every plan: Plan { not @leg.is_ended_by(plan) }
  }

  claim if result is some(best) { @has_reported([best]) and @has_reached_state(best.state) }

  first = @settle_until_target(endless_effort)
  proof first_at_target_is_best(self, first)
  @departure_from(departures, try first)
}

// Goes on from the best departure for the next leg, and returns them all. It guesses at those that
// it hasn't found within the effort, or within as much work again as the best took.
pub fn Search.next_departures(
  edit self,
  departures: [Departure],
  take best: Departure,
  effort: Effort,
) -> List<Departure> {
  proved require @is_on_its_leg() and @is_under_way() and @leg.number < @leg.trip.stops.size
  proved require identical(@departures, departures) and @has_found([best])
  proved require @has_reached_state(best.state) and best.is_first_to_end(@leg)
  claim @is_on_its_leg() and identical(@leg, old @leg)
  claim can_begin(Leg { ..@leg, number: @leg.number + 1 }, result)
  claim every departure in result {
    departure.follows(departures)
      or (departure.past == :guessed(@leg_number) and effort < endless_effort)
  }

  var missing = @ways_into_stop(best)
  spec ways = missing
  missing.swap_remove(best.state)

  var found: List<Departure> = [best]
  @find_departures(departures, edit missing, edit found, max(effort, 2 * @work()))
  @guess_departures(missing, edit found)
  proof next_leg_can_begin(self, ways, found)
  found
}

// Returns each state in which the leg might end.
fn Search.ways_into_stop(self, best: Departure) -> Set<StateId> {
  proved require @is_on_its_leg() and best.is_first_to_end(@leg)
  claim are_all_ways_in(@leg, result)
  claim every state in result { Int(state) < @graph.states.size }

  var ways = Set.of(@ways_in.to(proof_only(@network), proof_only(@graph), @target))

  // A round that hasn't moved yet is at its stop without having taken a way in.
  if best.edge_count == 0 { ways.add(fresh_state(@target)) }
  proof no_way_in_is_left_out(@leg, best, ways)
  ways
}

// Searches on until no way in is missing, the queue runs out or the work reaches `limit`.
fn Search.find_departures(
  edit self,
  departures: [Departure],
  edit missing: Set<StateId>,
  edit found: List<Departure>,
  limit: Int,
) {
  proved require @is_on_its_leg() and @is_under_way()
  proved require identical(@departures, departures) and @has_found(found)
  claim @is_on_its_leg() and identical(@leg, old @leg) and identical(@departures, departures)
  claim @is_under_way() and @has_found(found) and (old @visits).is_prefix_of(@visits)
  claim every state in old missing { missing.has(state) or @has_reached_state(state) }
  claim every state in missing { (old missing).has(state) }
  claim missing.is_empty() or @queue.size == 0 or limit < endless_effort

  while not missing.is_empty() {
    invariant @is_under_way() and @has_found(found) and (old @visits).is_prefix_of(@visits)
    decreases @labels_left()

    visit = @settle_until_target(limit) else break
    missing.swap_remove(visit.place.state)
    found.push(@departure_from(departures, visit))
  }
}

// Whatever is still missing is at least as dear as the next visit, and with none it never comes.
fn Search.guess_departures(self, missing: Set<StateId>, edit found: List<Departure>) {
  proved require @is_best_first() and every state in missing { Int(state) < @leg.graph.states.size }
  claim (old found).is_prefix_of(found) and every state in missing { @has_guessed(state, found) }
  claim every at in old found.size..found.size {
    found[at].ends(@leg) and found[at].past == :guessed(@leg_number)
  }

  claim if missing.is_empty() or @queue.size == 0 { found.size == old found.size }

  next = @queue.peek() else return
  Visit { price, edge_count, plan, .. } = next
  for state in missing {
    found.push(Departure { state, price, edge_count, past: :guessed(@leg_number), plan })
  }
}

// Returns the departure that the next leg could make from this visit.
fn Search.departure_from(edit self, departures: [Departure], visit: Visit) -> Departure {
  proved require identical(@departures, departures) and @is_sound() and @describes(visit)
  proved require @leg.ends_at(visit.place.state)
  claim identical(self, Search { ..old self, edges_traced: @edges_traced })
  claim visit.is_reported_by(result) and result.ends(@leg) and result.follows(departures)

  began = departures[visit.departure]
  past: Past = match began.past {
    :guessed(leg) => :guessed(leg)
    :known(_) => {
      // This counts as work, since a rule that loops at a stop can give it very many long ways in.
      @edges_traced = @edges_traced.checked_add(visit.edge_count - began.edge_count)
        else panic("a search keeps under 2^32 edges")
      :known(Trail { departure: visit.departure, edges: @edges_to(began, visit) })
    }
  }

  Departure {
    state: visit.place.state,
    price: visit.price,
    edge_count: visit.edge_count,
    past,
    plan: visit.plan,
  }
}

// Returns the edges that lead to this visit from its departure.
fn Search.edges_to(self, began: Departure, last: Visit) -> List<EdgeId> {
  proved require last.is_linked(began, @visits)
  proved require every visit in @visits {
    if visit.departure == last.departure { visit.is_linked(began, @visits) }
  }

  claim began.plan.edges + result == last.plan.edges

  var edges = List<EdgeId>(), visit = last
  while visit.edge_count > began.edge_count {
    invariant visit.departure == last.departure and visit.is_linked(began, @visits)
    invariant visit.plan.edges + edges.reversed() == last.plan.edges
    decreases visit.edge_count

    edges.push(visit.link.edge)
    visit = @visits[visit.link.previous]
  }

  edges.reverse()
  edges
}

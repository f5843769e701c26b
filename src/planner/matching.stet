// Gives each case an object of its own, which the first search can miss when cases compete.
part of planner

// Gives each case an object of its own for the whole run, if that can be done, and otherwise leaves
// the board as it is. Different objects share no light, so any such choice will do. A book is only
// searched once it's chosen, and if it doesn't last, the choice is made again without it.
fn Board.match_objects(edit self, take stays: List<Stay>) {
  var by_case = @cases.map(case => case.placements)
  @replace_placements(@cases.map(_ => List<Placement>()))
  while @choose_stays(stays) is some(chosen) {
    if chosen.first_where(at => stays[at].outlook is :needs_own_search) is some(unsearched) {
      edit stay = stays[unsearched]
      stay.outlook = @search_alone(stay.case, stay.candidate)
      if stay.outlook is :falls_short { _ = stays.remove(unsearched) }
      continue
    }

    for at in chosen {
      :lasts(placements) = stays[at].outlook else panic("each chosen stay has been searched")
      by_case[stays[at].case] = placements
    }

    break
  }

  @replace_placements(by_case)
}

// Returns the places of one stay for each case, with no object in two of them. It's a flow from the
// cases through their stays to the objects, in which a stay costs its place in the list, and one
// that needs a search comes after the rest.
fn Board.choose_stays(self, stays: [Stay]) -> List<Size>? {
  first_object = @cases.size
  source = first_object + @is_taken.size
  sink = source + 1
  var edges: List<(Int, Int)> =
    stays.map(stay => (stay.case, first_object + @candidate(stay.case, stay.candidate).object))
  for case in 0..first_object { edges.push((source, case)) }
  for at, case in @cases {
    if case.slots.stretches.is_empty() { edges.push((at, sink)) }  // Its pins fill it.
  }

  for object in first_object..source { edges.push((object, sink)) }

  var costs = stays.map(stay => {
    offset = if stay.lasts() { 0 } else { @cases[stay.case].candidates.size }
    u32(offset + stay.candidate)
  })

  costs.grow_to(edges.size, 0)
  network = graph.Network.from_edges(sink + 1, edges) else panic("each edge joins two nodes")
  flow = network.min_cost_flow(source, sink, List.filled(edges.size, u32(1)), costs, @cases.size)
  if flow.total < @cases.size { return none }

  List<Size>.filled_by(stays.size, at => at).filter(at => flow.edge_flows[at] > 0)
}

// Suggests what each case should show. It first fills the days with the lamps as dim as each object
// allows, since that needs the fewest changeovers, and then turns them up where there's light to
// spare. Nothing here is trusted: the ledgers check a plan when it's confirmed.
part planner/board
part planner/filling
part planner/stays
part planner/matching
part planner/backtracking
part planner/tidying
part planner/lamps

import bitset { BitSet }
import graph
import ./budget { Budget, Stretch, Timetable }
import ./days { Span }
import ./ledger { Ledger }
import ./rotation { Brief, Rotation, Stint, gaps_in }
import ./slots { Slots }
import ./units { Item, Lux, Name, Opening }

// Returns a rotation for each of the brief's cases. It has gaps where nothing was found to show,
// but never if each case can have an object of its own for the whole run, except that it may miss
// the page turns for a book with almost no light to spare. Nor has a case that a few objects of its
// own can fill, with a stint each.
pub fn plan(brief: Brief) -> List<Rotation> {
  var board = Board(brief)
  board.search()
  for case in 0..board.cases.size { board.tidy(case) }

  var rotations = List<Rotation>()
  for case, wanted in brief.cases {
    stints = (wanted.pins + board.brighten(case, brief.span)).sorted_by(stint => stint.span.first)
    rotations.push(Rotation { case: wanted.case, stints })
  }

  rotations
}

// Tries the searches from the quickest to the slowest. Each has work to do only if those before it
// have left a gap.
fn Board.search(edit self) {
  // 1. Take the object that can stay longest, again and again (filling.stet).
  @fill_greedily()
  if @is_filled() { return }

  // 2. Give each case an object of its own, of those that are quickly seen to last (matching.stet).
  stays = @stays()
  @match_objects(stays.filter(stay => stay.lasts()))

  // 3. Try other orders and earlier changeovers in each case that has a gap (backtracking.stet).
  for case in 0..@cases.size { @refill(case) }
  if @is_filled() { return }

  // 4. Match again, now with the books that need a search of their own (stays.stet). Step 2 leaves
  // them out because those searches can take far longer than all of the others.
  @match_objects(stays)
}

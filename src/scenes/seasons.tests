// Generated summers, which season.tests plays through the routes and compares with the model.
import server/scenarios
import /src/main { with_server }
import /src/plans { Layout, Plan, on_old_cables }
import /src/season { Clearances, Detours, Moves, Rounds }
import ./helpers/staff { hire }

test "the server agrees with the model all summer" (layout: Layout, first: Plan, moves: Moves)
    with scenarios {
  with_server(
    () => season.play(hire("pia", :planner), hire("tom", :technician), layout, first, moves)
  )
}

test "the server agrees with the model on late reports" (layout: Layout, rounds: Rounds)
    with scenarios {
  moves = season.moves_for(rounds)
  with_server(
    () => season.play(hire("pia", :planner), hire("tom", :technician), layout, on_old_cables, moves)
  )
}

test "the server agrees with the model on amendments" (layout: Layout, detours: Detours)
    with scenarios {
  moves = season.moves_with(detours)
  with_server(
    () => season.play(hire("pia", :planner), hire("tom", :technician), layout, on_old_cables, moves)
  )
}

test "the server agrees with the model on removing cables" (layout: Layout, clearances: Clearances)
    with scenarios {
  moves = season.moves_around(clearances)
  with_server(
    () => season.play(hire("pia", :planner), hire("tom", :technician), layout, on_old_cables, moves)
  )
}

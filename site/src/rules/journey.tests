import ../testing/grown_networks { loop_before }
import ./sharing { share }
import ./weave { weave }

test "a journey counts only what its own leash meets" {
  // The trunk's twist crosses once, and the one after the loop twice. The blue leash ends on the
  // left, so going backward it's under, then over, and in the trunk under again.
  shares = share(loop_before(2)) else panic("two dogs can fill a loop")
  whole = weave(shares, [1, 9, 9, 4, 9, 9])
  expect journey_of(whole, :blue) == Journey { forks: 2, joins: 1, overs: 1, unders: 2 }
  expect journey_of(whole, :red) == Journey { forks: 2, joins: 1, overs: 2, unders: 1 }
  expect journey_of(whole, :pink) == Journey {}
}

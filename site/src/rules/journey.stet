import ./leash { Leash }
import ./plait { level }
import ./weave { Weave }

// What a leash meets between the hand and its dog. Overs and unders are those within the plaits.
pub data Journey { forks: Int = 0, joins: Int = 0, overs: Int = 0, unders: Int = 0 }

pub fn journey_of(weave: Weave, leash: Leash) -> Journey {
  var journey = Journey {}
  for span, braid in weave.braids {
    lanes = braid.lanes_of(leash) else continue
    for row in 0..braid.rows() {
      match level(braid.count, row, lanes[row]) {
        :over => journey.overs += 1
        :under => journey.unders += 1
        :alone => {}
      }
    }

    match weave.network.endings[span] {
      :fork(_, _) => journey.forks += 1
      :join(_, _) => journey.joins += 1
      :dog(_) => {}
    }
  }

  journey
}

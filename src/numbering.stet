// Works out the order in which a panel made its reports. If one is lost on the way, later ones may
// overtake its resend, and since that may have a new timestamp, only its sequence number shows it.
//
// A report's place is its sequence number, counted on past 9999 and through restarts.
import ./ids { Sequence }

const cycle = 10_000

// A number that's further back than this is taken to mean that the panel has restarted.
const max_overtaken = 100

// The place of a report from a panel that hasn't restarted since it reached `furthest`.
pub fn place_near(furthest: Int, sequence: Sequence) -> Int {
  claim result.floor_mod(10_000) == sequence and furthest - 100 <= result < furthest + 9_900

  earliest = furthest - max_overtaken
  earliest + (sequence - earliest).floor_mod(cycle)
}

// The same sequence number's place once the panel has restarted.
pub fn after_restart(place: Int) -> Int { place + cycle }

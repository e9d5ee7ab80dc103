// The plots of each year. A plot's place in that year's list is its thread's number.
import ./news { Prop }
import ./plots/monday
import ./plots/tuesday
import ./plots/midweek
import ./plots/weekend
import ./script { Plot }
import ./sequels/monday as next_monday
import ./sequels/midweek as next_midweek
import ./sequels/weekend as next_weekend

pub const first_july: List<Plot> = [
  monday.chair, monday.favor, monday.wire, monday.rebrand,
  tuesday.bees, tuesday.server, tuesday.order,
  midweek.interview, midweek.morale, midweek.contract, midweek.inspection,
  weekend.savings, weekend.payday, weekend.leak, weekend.party, weekend.future,
]

// `left` is what the first year left in the office. It's always an outsider who brings one of
// those up, so that the colleague has had mail about it.
pub fn next_july(left: [Prop]) -> List<Plot> {
  [
    if left.has(:chairs) { next_monday.chairs } else { next_monday.seating },
    if left.has(:new_sign) { next_monday.old_name } else { next_monday.jingle },
    if left.has(:yacht) { next_monday.yacht } else { next_monday.new_fraud },
    if left.has(:swarm) { next_monday.bees } else { next_monday.rebate },
    if left.has(:fire) { next_midweek.fire } else { next_midweek.updates },
    next_midweek.stand_in,
    if left.has(:alpaca) { next_midweek.alpaca } else { next_midweek.goose },
    if left.has(:border) { next_midweek.border } else { next_midweek.merger },
    if left.has(:pond) { next_weekend.ducks } else { next_weekend.drought },
    next_weekend.stairs,
    next_weekend.dinosaur,
    next_weekend.birthday,
    weekend.future,
  ]
}

// Every plot of the week. Its place in this list is its thread's number.
import ./plots/monday
import ./plots/tuesday
import ./plots/midweek
import ./plots/weekend
import ./script { Plot }

pub const all: List<Plot> = [
  monday.chair, monday.favor, monday.wire, monday.rebrand,
  tuesday.bees, tuesday.server, tuesday.order,
  midweek.interview, midweek.morale, midweek.contract, midweek.inspection,
  weekend.savings, weekend.payday, weekend.leak, weekend.party, weekend.future,
]

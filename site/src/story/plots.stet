// Every plot of the week. Its place in this list is its thread's number.
import ./plots/monday
import ./script { Plot }

pub const all: List<Plot> = [monday.chair]

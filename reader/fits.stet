// How well the ten digits fit in one place, and the words for how far that can be trusted.
//
// The digit that's *seen* is the cheapest. Its *lead* is how much more the next one costs, and its
// *net lead* is that less its own cost. Blur and print can give a wrong digit a good lead, but it
// then fits badly, so it has a poor net lead.
//
// A digit is *clear* if it has a clear lead, and fits about as well as its scan's other digits. It
// then looks like just one digit, though a flaw may be the cause. So what it's allowed to do
// depends on what else is known.
//
// In a whole scan (looks.stet):
// - A clear digit rules out the others, unless it's glared. That holds back an average's number.
// - A *certain* one is a 0 or a 2 that no glare could have made. It overrules scans that rule it
//   out.
//
// In a piece (views.stet):
// - Clear digits that differ keep pieces from being joined, until a better scan settles it.
// - A *sure* one also has a convincing guard, and a net lead that isn't poor. Sure digits that
//   differ make the pieces mixed, for good. A last 0 that may be a 1 cut short can be sure without
//   counting as clear.
// - An *intact* one is neither glared nor the piece's last, however it fits. Only its costs are
//   used to work out a number.
//
// Whether a digit is glared is judged by its light, in glare.stet.

import ../number { Digit }
import ./trellis { Cost, max_cost }

// What each of the ten digits would cost in one place.
pub type DigitCosts = [Cost; 10]

pub fn cheapest_digit(costs: DigitCosts) -> Digit {
  var cheapest: Digit = 0
  for digit, cost in costs {
    if cost < costs[cheapest] { cheapest = u8(digit) }
  }

  cheapest
}

pub fn least_cost(costs: DigitCosts) -> Int { costs[cheapest_digit(costs)] }

// How much more the next cheapest digit costs.
pub fn lead_of(costs: DigitCosts) -> Int {
  cheapest = cheapest_digit(costs)
  var next: Cost = max_cost
  for digit, cost in costs {
    if digit != cheapest { next = min(next, cost) }
  }

  Int(next) - costs[cheapest]
}

pub fn net_lead_of(costs: DigitCosts) -> Int { lead_of(costs) - least_cost(costs) }

// A digit isn't clear unless it leads by this much.
pub const clear_lead = 160

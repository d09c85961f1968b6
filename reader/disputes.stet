// Keeps a number from being given while the scans disagree about one of its digits.
//
// A speck can turn a 0 or a 2 into a perfect 1, and a glare can do the opposite. Neither a good fit
// nor a majority tells which has happened, since the flaw may be in most of the scans.

import ../number { Digit, digit_count }

// What one scan says of one place. It's certain of a digit that no speck or glare could have made.
pub data Vote { rules_out: [Bool; 10] = [false; 10], certain_of: Digit? = none }

pub type Votes = [Vote; digit_count]

type Standing = open | disputed | certain

// What all of a carton's scans have said of each digit in each place.
pub type Poll { standings: [[Standing; 10]; digit_count] = [[:open; 10]; digit_count] }

pub fn Poll.new() -> Poll { Poll {} }

pub fn Poll.add(edit self, votes: Votes) {
  for place, vote in votes {
    for digit in 0..10 {
      if vote.certain_of == u8(digit) {
        @standings[place][digit] = :certain
      } else if vote.rules_out[digit] and @standings[place][digit] is :open {
        @standings[place][digit] = :disputed
      }
    }
  }
}

pub fn Poll.allows(self, digits: [Digit; digit_count]) -> Bool {
  for place, digit in digits {
    if @standings[place][digit] is :disputed { return false }
  }

  true
}

// Keeps a number from being given while the scans disagree about one of its digits.
//
// A speck can turn a 0 or a 2 into a perfect 1, and a glare can do the opposite. Neither a good fit
// nor a majority tells which has happened, since the flaw may be in most of the scans.

import ../number { Digit, digit_count }

// What one scan says of one place.
pub data Vote { rules_out: [Bool; 10] = [false; 10] }

pub type Votes = [Vote; digit_count]

// What all of a carton's scans have said.
pub type Poll { is_disputed: [[Bool; 10]; digit_count] = [[false; 10]; digit_count] }

pub fn Poll.new() -> Poll { Poll {} }

pub fn Poll.add(edit self, votes: Votes) {
  for place, vote in votes {
    for digit in 0..10 {
      if vote.rules_out[digit] { @is_disputed[place][digit] = true }
    }
  }
}

pub fn Poll.allows(self, digits: [Digit; digit_count]) -> Bool {
  for place, digit in digits {
    if @is_disputed[place][digit] { return false }
  }

  true
}

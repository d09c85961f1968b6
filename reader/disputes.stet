// Keeps a number from being given while the scans disagree about one of its digits.
//
// A speck can turn a 0 or a 2 into a perfect 1, and a glare can do the opposite. Neither a good fit
// nor a majority tells which has happened, since the flaw may be in most of the scans.

import ../number { Digit, digit_count }

// What one scan says of one place. It's certain of a digit that no speck or glare could have made.
pub data Vote { rules_out: [Bool; 10] = [false; 10], certain_of: Digit? = none }

pub type Votes = [Vote; digit_count]

type Standing = open | disputed | certain

// What all of a carton's scans have said of each digit in each place.
pub type Poll { standings: [[Standing; 10]; digit_count] = [[:open; 10]; digit_count] }

pub fn Poll.new() -> Poll { Poll {} }

pub fn Poll.add(edit self, votes: Votes) {
  claim every place in 0..digit_count {
    every digit: Digit {
      @standings[place][digit] == after((old @standings)[place][digit], votes[place], digit)
    }
  }

  for place, vote in votes {
    for digit in 0..10 {
      @standings[place][digit] = after(@standings[place][digit], vote, u8(digit))
    }
  }
}

fn after(standing: Standing, vote: Vote, digit: Digit) -> Standing {
  if standing is :certain or vote.certain_of == digit { return :certain }
  if vote.rules_out[digit] { :disputed } else { standing }
}

pub fn Poll.allows(self, digits: [Digit; digit_count]) -> Bool {
  for place, digit in digits {
    if @standings[place][digit] is :disputed { return false }
  }

  true
}

// One scan's word against a digit stands, however many others there are and in whatever order they
// come, unless one of them is certain of that digit. Nothing else holds a number back.
pub fn no_majority_overrules_a_scan(scans: [Votes], digits: [Digit; digit_count]) -> Bool {
  claim result == every place in 0..digit_count {
    if is_ruled_out(scans, place, digits[place]) { is_certain(scans, place, digits[place]) }
  }

  var poll = Poll.new()
  for at, votes in scans {
    invariant poll.is_made_of(scans[..at])

    poll.add(votes)
  }

  poll.allows(digits)
}

type Place = Int where 0 <= it < digit_count

spec fn is_ruled_out(scans: [Votes], place: Place, digit: Digit) -> Bool {
  any votes in scans { votes[place].rules_out[digit] }
}

spec fn is_certain(scans: [Votes], place: Place, digit: Digit) -> Bool {
  any votes in scans { votes[place].certain_of == digit }
}

spec fn Poll.is_made_of(self, scans: [Votes]) -> Bool {
  every place in 0..digit_count {
    every digit: Digit {
      @standings[place][digit]
        == if is_certain(scans, place, digit) {
          Standing.certain
        } else if is_ruled_out(scans, place, digit) {
          Standing.disputed
        } else {
          Standing.open
        }
    }
  }
}

// The votes that `commonest` in ../window holds, in a form that suits vector code.

import ../window { vote_for }

// A lead is at most the number of values, which is at most the length of a row or a column.
type Lead = u32 where it < 1 << 16

pub type Ballot { leaders: [i32; 16] = [0; 16], leads: [Lead; 16] = [0; 16] }

// Whether there have been at most this many votes, and each leader is in a range.
pub spec fn Ballot.is_within(self, votes: Int, low: Int, high: Int) -> Bool {
  every k in 0..16 { @leads[k] <= votes and low <= @leaders[k] <= high }
}

pub inline fn Ballot.new() -> Ballot { Ballot {} }

// Both sides of the `if` are ready beforehand, so that it doesn't become a branch.
pub inline fn Ballot.cast(edit self, value: i32) {
  at = vote_for(value)
  (lead, previous) = (@leads[at], @leaders[at])
  leader = if lead == 0 { value } else { previous }
  @leaders[at] = leader
  @leads[at] = u32(Int(lead) + 2 * Int(leader == value) - 1)
}

// Returns the first leader with the longest lead, and clears the leads for another round. If no
// vote has a lead, that may be the first vote's leader from an earlier round. Then none of this
// round's values fell in that vote, so it matches none, and nor would the 0 that `commonest` gives.
pub inline fn Ballot.take_winner(edit self) -> i32 {
  var best: u32 = 0
  for k in 0..16 { best = max(best, (@leads[k] << 4) | u32(15 - k)) }
  for k in 0..16 { @leads[k] = 0 }
  @leaders[15 - (best & 15)]
}

// Returns just what `commonest` in ../window does.
pub inline fn commonest(values: [i32]) -> i32 {
  proved require values.size < 1 << 16

  claim result == 0 or values.has(result)
  claim never panics
  claim terminates

  var ballot = Ballot()
  for done, value in values {
    invariant every k in 0..16 {
      ballot.leads[k] <= done and (ballot.leaders[k] == 0 or values.has(ballot.leaders[k]))
    }

    ballot.cast(value)
  }

  ballot.take_winner()
}

// Sharing out the part of a goal that a territory's targets don't cover.
import ./formula { Units }

pub fn shortfall(goal: Units, targets: Size) -> Units {
  claim if targets >= goal { result == 0 } else { targets + result == goal }

  max(goal - targets, 0)
}

// The shares are equal, since one that grew with a person's target would punish ambition. The odd
// units go to the first in the list.
pub fn shares(missing: Units, people: Size) -> List<Units> {
  require people >= 1
  claim result.size == people and result.sum() == missing
  claim every at, share in result { share == equal_share(missing, people, at) }

  (each, odd) = (missing / people, missing % people)
  var given = List<Units>()
  for at in 0..people {
    invariant given.size == at and given.sum() == each * at + min(at, odd)

    given.push(if at < odd { each + 1 } else { each })
  }

  given
}

spec fn equal_share(missing: Int, people: Int, at: Int) -> Int {
  if people < 1 { 0 } else { (missing + people - 1 - at) / people }
}

pub proof fn aiming_higher_never_raises_a_share(
  goal: Units,
  lower_targets: Size,
  higher_targets: Size,
  people: Size,
  at: Size,
) {
  require lower_targets <= higher_targets and at < people

  claim shares(shortfall(goal, higher_targets), people)[at]
    <= shares(shortfall(goal, lower_targets), people)[at]
}

expect shares(11, 3) == [4, 4, 3]
expect shares(1, 3) == [1, 0, 0]
expect shares(shortfall(100, 130), 2) == [0, 0]

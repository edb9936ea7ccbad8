// Counts the positions that a run searches, and stops it at its limit.

// It can't be copied or wound back, so no search can spend the same positions twice.
pub unique type Budget { pub readonly limit: Size, pub readonly spent: Size = 0 }
  claim @spent <= @limit
  claim every method { @limit == old @limit and @spent >= old @spent }

pub fn Budget.new(limit: Size) -> Budget {
  claim result.limit == limit and result.spent == 0

  Budget { limit }
}

pub spec fn Budget.is_spent(self) -> Bool { @spent >= @limit }

// A search that runs out fails with this, so it has no result to return or remember.
pub type OutOfBudget {}

pub inline fn Budget.spend(edit self) {
  claim fails == (old @spent == @limit)
  claim if succeeds { @spent == old @spent + 1 }

  if @spent >= @limit { fail OutOfBudget {} }
  @spent += 1
}

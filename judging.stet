// Gives each entry of an invoice its finding. Two numbers come up here, named as in the claims:
// - An entry's error is what was written, less what should have been. It's what the clerk answers
//   for.
// - Its slip is the running total that it left, less what it truly makes of the one before. Its
//   effect is what the discounts below it leave of that.
//
// The two are the same size, except that the slip of a balance brought forward also has the earlier
// invoice's error in it.
part of mixedunits

// It works from the bottom up, since a slip's effect depends on the discounts below it.
fn Invoice.findings(self, tally: Tally, step: Nat) -> List<Finding> {
  proved require tally.is_that_of(self, @entries.size)
  proved require @fits_up_to(@entries.size), step.value() == @step_value()

  claim result.size == @entries.size and every at, finding in result { @has_finding(at, finding) }

  Tally { changes, running_totals, .. } = tally
  var findings = List<Finding>(), share_left = Ratio.whole(Integer.from_int(1))
  for index, change in reverse changes {
    invariant findings.size == @entries.size - index and share_left.value() == @share_left(index)
    invariant every at, found in findings { @has_finding(@entries.size - 1 - at, found) }

    (running, running_after) = (running_totals[index], running_totals[index + 1])
    findings.push(@finding(index, change, running, running_after, share_left, step))
    proof rational.identities(share_left.value())
    if change is :scale(share) { share_left = share_left.times(share) }
  }

  findings.reverse()
  findings
}

// The entry took the clerk's total from `running` to `running_after`, and `share_left` is what the
// discounts below it leave.
fn Invoice.finding(
  self,
  index: Int,
  change: Change,
  running: Integer,
  running_after: Integer,
  share_left: Ratio,
  step: Nat,
) -> Finding {
  proved require 0 <= index < @entries.size, @entries[index].fits(@ladder)
  proved require change.is_that_of(@entries[index], @ladder)
  proved require running.value() == @running_total(index)
  proved require running_after.value() == @running_total(index + 1)
  proved require share_left.value() == @share_left(index + 1), step.value() == @step_value()

  claim @has_finding(index, result)

  (entry, number) = (@entries[index], index + 1)
  proof {
    change.is_exact(entry, @ladder, whole(running.value()))
    entry.slip_is(running.value(), @ladder)
    if entry is :brought_forward(..) {
      entry.miscopy_is(running.value(), @ladder)
    } else {
      entry.slip_decides(running.value(), step.value(), @ladder)
    }
  }

  (before, after) = (Ratio.whole(running), Ratio.whole(running_after))
  due = change.applied_to(before)
  slip = after.minus(due)
  effect = @ladder.effect(slip.times(share_left))
  match entry {
    :charge(_) | :credit(_) | :discount(..) => {
      judgment = entry.judge_rounding(slip, running, step)
      Finding { number, judgment, should_be: @ladder.unsigned_figure(due.minus(before)), effect }
    }
    :total(..) => {
      judgment = @ladder.judge_balance(slip)
      Finding { number, judgment, should_be: @ladder.balance(due), effect }
    }
    :brought_forward(earlier, ..) => {
      // The clerk only answers for copying the earlier invoice's written balance.
      error = after.minus(before).minus(earlier.written_balance.to_ratio())
      judgment = @ladder.judge_balance(error)
      miscopy = @ladder.miscopy(error, earlier, share_left)
      Finding { number, judgment, should_be: earlier.written_balance, effect, miscopy }
    }
  }
}

// Judges a line or a discount. `running` is the running total before it.
fn Entry.judge_rounding(self, slip: Ratio, running: Integer, step: Nat) -> Judgment {
  claim @is_a_balance() or @deserves(result, slip.value(), running.value(), step.value())

  if slip.is_zero() { return :right }
  size = @written().to_smallest()
  if self is :discount(..) and size.compare(running.magnitude) > 0 { return :wrong }

  steps = size.div_rem(step) else panic("a step isn't zero")
  if steps.remainder.is_zero() and slip.is_within(step) { :rounded } else { :wrong }
}

// Judges a total or a balance brought forward, which is never rounded.
fn Ladder.judge_balance(self, error: Ratio) -> Judgment {
  proved require error.value().below == 1
  claim if error.value() == whole(0) {
    result is :right
  } else {
    result is :wrong_under(symbol) and @is_smallest_unit_in(error.value().size().above, symbol)
  }

  if error.is_zero() { return :right }
  size = @size_of(error)
  unit = size.amount.smallest_unit_used()
  proof {
    has_no_remainder(size.amount, size.remainder, error.value())
    size.amount.names_its_unit(unit)
  }

  :wrong_under(@symbols()[unit])
}

// Returns the two parts of a copy's effect, or none if the copy has no error.
fn Ladder.miscopy(self, error: Ratio, earlier: Report, share_left: Ratio) -> Miscopy? {
  if error.is_zero() { return none }

  inherited = earlier.written_balance.to_ratio().minus(earlier.true_balance.to_ratio())
  Miscopy { own: @effect(error.times(share_left)), inherited: @effect(inherited.times(share_left)) }
}

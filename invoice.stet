part of mixedunits

// An invoice as the clerk wrote it. Its entries are numbered from 1, and the last has to be a
// total.
pub data Invoice {
  ladder: Ladder,
  entries: List<Entry>,

  // The clerk may round to a whole number of these. Without it, the step is one smallest unit.
  step: Amount? = none,

  // Any text that tells this invoice from the others in its account, such as its number. Without
  // one, nothing notices if this invoice is brought forward twice.
  reference: Text? = none,
}

// Why an invoice can't be checked.
pub type InvoiceError =
  | zero_step
  | step_ladder(expected: Text, given: Text)
  | entry(number: Int, EntryError)
  | no_final_total

InvoiceError is Shown {
  fn text(self) -> Text {
    match self {
      :zero_step => "the rounding step can't be zero"
      :step_ladder(expected, given) => "the rounding step: {Mismatch { expected, given }}"
      :entry(number, error) => "entry {number}: {error}"
      :no_final_total => "an invoice has to end in a total"
    }
  }
}

// Judges each entry against the clerk's own running total, so that one slip doesn't make the totals
// below it look wrong, and works out what the invoice truly comes to.
pub fn Invoice.check(self) -> Report fails InvoiceError {
  spec count = @entries.size
  claim succeeds == (@step_fits() and @is_good_up_to(count) and @entries.last() is some(:total(..)))

  // A refusal names the first bad entry, and a reference that it names does repeat.
  claim if @step_fits() and not @is_good_up_to(count) { fails :entry(..) }
  claim if fails :entry(number, _) {
    @is_good_up_to(number - 1) and not @is_good_up_to(number) and number <= count
  }

  claim if fails :entry(number, :repeated_reference(reference)) {
    @times_counted(reference, number) > 1
  }

  // No invoice that has a reference is counted twice, and a later invoice is told of them all.
  claim if succeeds {
    every reference: Text {
      @times_counted(reference, count) == Int(result.counts(reference))
    }
  }

  claim if succeeds {
    result.written_balance.shows(whole(@entries[count - 1].written_value()), @ladder)
  }

  claim if succeeds { result.true_balance.shows(@true_balance(count), @ladder) }
  claim if succeeds {
    result.findings.size == count
      and every index, finding in result.findings { @has_finding(index, finding) }
  }

  // The two parts of a miscopy add up to exactly its effect.
  claim if succeeds {
    every finding in result.findings { finding.parts_add_up() }
  }

  // A wrong entry never passes, whatever the balances are, and nothing else stops an invoice.
  claim if succeeds {
    result.passes() == every index in 0..count { @is_fair(index) }
  }

  // A miscopied balance never passes, whatever the step and the other entries are.
  claim if succeeds and result.passes() {
    every entry in @entries { not entry.is_miscopied() }
  }

  // Nor does a discount that's written as more than the running total.
  claim if succeeds and result.passes() {
    every index, entry in @entries { not entry.takes_off_more_than(@running_total(index)) }
  }

  step = @rounding_step()
  tally = @tally()
  if @entries.last() is not some(:total(..)) { fail :no_final_total }

  findings = @findings(tally, step)
  proof @making_a_sound_report(findings)
  Report {
    findings,
    written_balance: @ladder.balance(Ratio.whole(tally.running_totals[@entries.size])),
    true_balance: @ladder.balance(tally.true_balance),
    references: take tally.references,
  }
}

// What one pass down an invoice gathers.
data Tally {
  // What each entry should do to a balance.
  changes: List<Change>,

  // The clerk's, from the zero before the first entry to the one after the last.
  running_totals: List<Integer>,
  true_balance: Ratio,
  references: References,
}

// Goes down the entries, and refuses the first that's bad.
fn Invoice.tally(self) -> Tally fails InvoiceError {
  spec count = @entries.size
  claim succeeds == @is_good_up_to(count) and (succeeds or fails :entry(..))
  claim if fails :entry(number, _) {
    @is_good_up_to(number - 1) and not @is_good_up_to(number) and number <= count
  }

  claim if fails :entry(number, :repeated_reference(reference)) {
    @times_counted(reference, number) > 1
  }

  claim if succeeds { result.is_that_of(self, count) }

  var changes = List<Change>(), running_totals: List<Integer> = [Integer.from_int(0)]
  var true_balance = Ratio.whole(Integer.from_int(0)), references = References(@reference)
  for index, entry in @entries {
    invariant @fits_up_to(index)
    invariant Tally { changes, running_totals, true_balance, references }.is_that_of(self, index)

    change = entry.change(@ladder) catch error {
      match error {
        Mismatch { expected, given } => fail :entry(index + 1, :different_ladders(expected, given))
        EntryError(reason) => fail :entry(index + 1, reason)
      }
    }

    if entry is :brought_forward(earlier, ..) {
      references = references.joined(earlier.references) catch repeat {
        fail :entry(index + 1, :repeated_reference(repeat.reference))
      }
    }

    proof change.is_exact(entry, @ladder, true_balance.value())
    true_balance = change.applied_to(true_balance)
    changes.push(change)
    running_totals.push(entry.as_written(running_totals[index]))
  }

  Tally { changes, running_totals, true_balance, references }
}

// Returns the step as a count of the smallest unit.
fn Invoice.rounding_step(self) -> Nat fails InvoiceError {
  claim succeeds == @step_fits() and not fails :entry(..)
  claim if succeeds { result.value() == @step_value() }

  step = @step else return Nat.from_u64(1)
  @ladder.check_same(step.ladder) catch Mismatch { expected, given } {
    fail :step_ladder(expected, given)
  }

  if step.is_zero() { fail :zero_step }
  step.to_smallest()
}

part of mixedunits

// An invoice as the clerk wrote it. Its entries are numbered from 1, and the last has to be a
// total.
pub data Invoice { ladder: Ladder, entries: List<Entry> }

// Why an invoice can't be checked.
pub type InvoiceError = entry(number: Int, EntryError) | no_final_total

InvoiceError is Shown {
  fn text(self) -> Text {
    match self {
      :entry(number, error) => "entry {number}: {error}"
      :no_final_total => "an invoice has to end in a total"
    }
  }
}

// Works out what the invoice truly comes to.
pub fn Invoice.check(self) -> Report fails InvoiceError {
  var running = Integer.from_int(0), true_balance = Ratio.whole(Integer.from_int(0))
  for index, entry in @entries {
    change = entry.change(@ladder) catch error { fail :entry(index + 1, error) }
    running = entry.as_written(running)
    true_balance = change.applied_to(true_balance)
  }

  if @entries.last() is not some(:total(..)) { fail :no_final_total }
  Report {
    written_balance: @ladder.balance(Ratio.whole(running)),
    true_balance: @ladder.balance(true_balance),
  }
}

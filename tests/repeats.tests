import mixedunits { Entry, Invoice, Report }
import random
import ./entries { counted, fields, owed, plain }
import ./samples { lsd, scots, sterling }

fn check_as(reference: Text?, entries: [Entry]) -> Report {
  Invoice { ladder: sterling(), entries: copy entries, reference }.check()
}

// An invoice for £4 17s 6d of books.
fn books(reference: Text?) -> Report {
  check_as(reference, [plain(lsd(4, 17, 6)), owed(lsd(4, 17, 6))])
}

fn copied(earlier: Report) -> Entry {
  :brought_forward(earlier, :owed, earlier.written_balance.amount)
}

// It only brings January's balance forward.
fn march(reference: Text?) -> Report {
  check_as(reference, [copied(books("Jan")), owed(lsd(4, 17, 6))])
}

test "an invoice that's brought forward twice is refused, directly or through another" {
  second = each(march("Mar"), march(none), books("Jan"))
  entries = [copied(books("Jan")), copied(second), owed(lsd(9, 15, 0))]
  expect check_as(none, entries) fails :entry(2, :repeated_reference("Jan"))
}

test "an invoice can't bring forward one that has its own reference" {
  entries = [copied(march("Mar")), owed(lsd(4, 17, 6))]
  expect check_as(none, entries).passes()
  expect check_as("Jan", entries) fails :entry(1, :repeated_reference("Jan"))
}

test "two invoices with the same figures aren't a repeat" {
  (one, other) = each((books("Jan"), books("Feb")), (books(none), books(none)))
  report = check_as(none, [copied(one), copied(other), owed(lsd(9, 15, 0))])
  expect report.passes() and fields(report.true_balance) == "£9 15s 0d owed"
}

test "a reference is any text, and repeats only if it's exactly the same" {
  references: List<Text> = ["", " ", "Jan", "jan", "Jan ", "№ 1\n"]
  (one, other) = (references[each(0..6)], references[each(0..6)])
  entries = [copied(books(one)), copied(books(other)), owed(lsd(9, 15, 0))]
  if one == other {
    expect check_as(none, entries) fails :entry(2, :repeated_reference(_))
  } else {
    expect check_as(none, entries).passes()
  }
}

test "a repeat is a bad entry like any other, so the first one is named" {
  (january, pound) = (copied(books("Jan")), lsd(1, 0, 0))
  negative = counted(-1, pound, pound)
  expect check_as(none, [january, negative, january]) fails :entry(2, :negative_count)
  expect check_as(none, [january, january, negative]) fails :entry(2, :repeated_reference("Jan"))
}

test "a repeat that's written on the wrong ladder is refused for that" {
  entry: Entry = :brought_forward(books("Jan"), :owed, scots().of(1, "£"))
  expect check_as("Jan", [entry]) fails :entry(1, :different_ladders("sterling", "Scots"))
}

// A report, and a plain list of the references of the invoices that it counts.
data Listed { report: Report, references: List<Text> }

// Writes an account in which each invoice may bring forward any of those that were accepted.
fn expect_only_repeats_refused(seed: Int) {
  var rng = random.new(seed), account = List<Listed>()
  variety = [3, 30, 1000][rng.below(3)]
  for _ in 0..40 {
    reference: Text? = if rng.chance(0.7) { "{rng.below(variety)}" } else { none }
    var entries = List<Entry>(), references = List<Text>(), repeats = List<Text>()
    if reference is some(own) { references.push(own) }

    // The entries stop at the first that brings in a repeat.
    while repeats.is_empty() and not account.is_empty() and rng.chance(0.7) {
      if rng.chance(0.3) { entries.push(plain(lsd(0, 1, 0))) }
      earlier = account[rng.below(account.size)]
      entries.push(copied(earlier.report))
      repeats = earlier.references.filter(other => references.has(other))
      references.extend(earlier.references)
    }

    report = check_as(reference, entries + [owed(lsd(0, 0, 0))]) catch error {
      expect error is :entry(number, :repeated_reference(named))
        and number == entries.size
        and repeats.has(named)
      continue
    }

    expect Set.of(references).size == references.size
    account.push(Listed { report, references })
  }
}

test "no report counts a reference twice, and only a repeat is refused" {
  expect_only_repeats_refused(each(0..100))
}

test "no report counts a reference twice, on any seed" (seed: Int) {
  expect_only_repeats_refused(seed)
}

import mixedunits { Entry, Report }
import random
import ./entries { check, counted, fields, owed, plain }
import ./samples { lsd, scots }

// An invoice for £4 17s 6d of books.
fn books(reference: Text?) -> Report {
  check([plain(lsd(4, 17, 6)), owed(lsd(4, 17, 6))], reference: reference)
}

fn copied(earlier: Report) -> Entry {
  :brought_forward(earlier, :owed, earlier.written_balance.amount)
}

// It only brings January's balance forward.
fn march(reference: Text?) -> Report {
  check([copied(books("Jan")), owed(lsd(4, 17, 6))], reference: reference)
}

test "an invoice that's brought forward twice is refused, directly or through another" {
  second = each(march("Mar"), march(none), books("Jan"))
  entries = [copied(books("Jan")), copied(second), owed(lsd(9, 15, 0))]
  expect check(entries) fails :entry(2, :repeated_reference("Jan"))
}

test "an invoice can't bring forward one that has its own reference" {
  entries = [copied(march("Mar")), owed(lsd(4, 17, 6))]
  expect check(entries).passes()
  expect check(entries, reference: "Jan") fails :entry(1, :repeated_reference("Jan"))
}

test "two invoices with the same figures aren't a repeat" {
  (one, other) = each((books("Jan"), books("Feb")), (books(none), books(none)))
  report = check([copied(one), copied(other), owed(lsd(9, 15, 0))])
  expect report.passes() and fields(report.true_balance) == "£9 15s 0d owed"
}

test "an invoice with no reference repeats the one that it brings, and a refusal uses nothing up" {
  january = books("Jan")
  earlier = check([copied(january), owed(lsd(4, 17, 6))])
  entries = [copied(earlier), copied(earlier), owed(lsd(9, 15, 0))]
  refusal = "{check(entries)}" catch error { "{error}" }
  expect refusal == "entry 2: the invoice \"Jan\" would be counted twice"

  again = check([copied(january), owed(lsd(4, 17, 6))])
  expect again.passes() and fields(again.written_balance) == "£4 17s 6d owed"
  expect fields(again.true_balance) == "£4 17s 6d owed"
}

test "an invoice that has no reference, and brings none, can be counted twice" {
  january = books(none)
  report = check([copied(january), copied(january), owed(lsd(9, 15, 0))])
  expect report.passes() and fields(report.written_balance) == "£9 15s 0d owed"
  expect fields(report.true_balance) == "£9 15s 0d owed"
}

test "a reference is any text, and repeats only if it's exactly the same" {
  references: List<Text> = ["", " ", "Jan", "jan", "Jan ", "№ 1\n"]
  (one, other) = (references[each(0..6)], references[each(0..6)])
  entries = [copied(books(one)), copied(books(other)), owed(lsd(9, 15, 0))]
  if one == other {
    expect check(entries) fails :entry(2, :repeated_reference(_))
  } else {
    expect check(entries).passes()
  }
}

test "a repeat is a bad entry like any other, so the first one is named" {
  (january, pound) = (copied(books("Jan")), lsd(1, 0, 0))
  negative = counted(-1, pound, pound)
  expect check([january, negative, january]) fails :entry(2, :negative_count)
  expect check([january, january, negative]) fails :entry(2, :repeated_reference("Jan"))
}

test "a repeat that's written on the wrong ladder is refused for that" {
  entry: Entry = :brought_forward(books("Jan"), :owed, scots().of(1, "£"))
  expect check([entry], reference: "Jan") fails :entry(1, :different_ladders("sterling", "Scots"))
}

// A report, and a plain list of the references of the invoices that it counts.
data Listed { report: Report, references: List<Text> }

// Writes an account in which each invoice may bring forward any of those that were accepted.
fn expect_only_repeats_refused(seed: Int) {
  var rng = random.new(seed), account = List<Listed>()
  variety = [3, 30, 1000][rng.below(3)]
  for _ in 0..40 {
    reference: Text? = if rng.chance(0.7) { "{rng.below(variety)}" } else { none }
    var entries = List<Entry>(), references = List<Text>(), repeats = List<Text>()
    if reference is some(own) { references.push(own) }

    // The entries stop at the first that brings in a repeat.
    while repeats.is_empty() and not account.is_empty() and rng.chance(0.7) {
      if rng.chance(0.3) { entries.push(plain(lsd(0, 1, 0))) }
      earlier = account[rng.below(account.size)]
      entries.push(copied(earlier.report))
      repeats = earlier.references.filter(other => references.has(other))
      references.extend(earlier.references)
    }

    report = check(entries + [owed(lsd(0, 0, 0))], reference: reference) catch error {
      expect error is :entry(number, :repeated_reference(named))
        and number == entries.size
        and repeats.has(named)
      continue
    }

    expect Set.of(references).size == references.size
    account.push(Listed { report, references })
  }
}

test "no report counts a reference twice, and only a repeat is refused" {
  expect_only_repeats_refused(each(0..100))
}

test "no report counts a reference twice, on any seed" (seed: Int) {
  expect_only_repeats_refused(seed)
}

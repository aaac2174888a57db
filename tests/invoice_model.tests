// A clerk writes random invoices, and notes what's wrong with each entry by the rules in README.md
// and NOTES.md. The notes are in plain unreduced fractions, and share no code with the package's.
import big { Integer, Nat }
import mixedunits { Amount, Conversion, Direction, Effect, Entry, ExactFigure, Finding, Fraction }
import mixedunits { Judgment, Ladder, Line, Pricing, Rate, Report }
import random { Rng }
import ./entries { check }
import ./model { nat, worth }
import ./samples { any_amount, any_ladder, any_up_to, sterling }

data Number { above: Integer, below: Integer }

fn int(n: Int) -> Number {
  Number { above: Integer.from_int(n), below: Integer.from_int(1) }
}

fn whole(n: Nat) -> Number { Number { above: n.to_integer(), below: Integer.from_int(1) } }
fn number(amount: Amount) -> Number { whole(worth(amount)) }

fn Number.plus(self, other: Number) -> Number {
  above = @above.mul(other.below).add(other.above.mul(@below))
  Number { above, below: @below.mul(other.below) }
}

fn Number.times(self, other: Number) -> Number {
  Number { above: @above.mul(other.above), below: @below.mul(other.below) }
}

// The divisor has to be positive.
fn Number.over(self, other: Number) -> Number {
  @times(Number { above: other.below, below: other.above })
}

fn Number.minus(self, other: Number) -> Number { @plus(other.times(int(-1))) }
fn Number.sign(self) -> Int { @above.sign() }
fn Number.size(self) -> Number { @times(int(@sign())) }
fn Number.equals(self, other: Number) -> Bool { @minus(other).sign() == 0 }

fn Number.floor(self) -> Number {
  division = @above.div_rem_floor(@below) else panic("a denominator isn't zero")
  Number { above: division.quotient, below: Integer.from_int(1) }
}

fn exactly(amount: Amount, remainder: Fraction) -> Number {
  (above, below) = remainder.lowest_terms()
  number(amount).plus(whole(above).over(whole(below)))
}

fn expect_figure(figure: ExactFigure, expected: Number, has_direction: Bool) {
  expect exactly(figure.amount, figure.remainder).equals(expected.size())
  sign = match figure.direction {
    none => 0
    some(:owed) => 1
    some(:in_favor) => -1
  }

  expect sign == if has_direction { expected.sign() } else { 0 }
}

fn shift(effect: Effect) -> Number {
  match effect {
    :unchanged => int(0)
    :raised(by) => exactly(by.amount, by.remainder)
    :lowered(by) => exactly(by.amount, by.remainder).times(int(-1))
  }
}

// `own` is what the entry's own error did, and `inherited` is what an earlier invoice's did.
data Note { judgment: Judgment, should_be: Number, own: Number, inherited: Number }

fn Note.effect(self) -> Number { @own.plus(@inherited) }

// An invoice's report, and the balances that the clerk noted for it.
data Rendered { report: Report, written_balance: Number, true_balance: Number }

data Clerk {
  rng: Rng,
  money: Ladder,
  running: Number,
  true_balance: Number,
  step: Amount? = none,
  entries: List<Entry> = [],
  notes: List<Note> = [],
}

fn Clerk.step_size(self) -> Number {
  if @step is some(step) { number(step) } else { int(1) }
}

// Most are small, so that running totals often cross zero or land on it.
fn Clerk.any(edit self, ladder: Ladder, least: Int = 0) -> Amount {
  if @rng.chance(0.1) {
    return any_amount(edit @rng, ladder).plus(ladder.from_smallest(nat(least)))
  }

  ladder.from_smallest(nat(least + @rng.below([3, 30, 1000][@rng.below(3)])))
}

// Returns an amount that's usually at or near this one, and often a whole number of steps.
fn Clerk.write(edit self, exact: Number) -> Amount {
  if @rng.chance(0.1) { return @any(@money) }
  unit = if @rng.chance(0.5) { @step_size() } else { int(1) }
  near = exact.over(unit).floor().plus(int([0, 0, 0, 1, 1, -1, 2][@rng.below(7)])).times(unit)
  @money.from_smallest(near.above.magnitude)
}

fn Clerk.judge_line(self, exact: Number, written: Amount) -> Judgment {
  error = number(written).minus(exact)
  if error.sign() == 0 { return :right }
  steps = number(written).over(@step_size())
  is_rounded = steps.equals(steps.floor()) and error.size().minus(@step_size()).sign() < 0
  if is_rounded { :rounded } else { :wrong }
}

fn Clerk.judge_discount(self, exact: Number, written: Amount) -> Judgment {
  is_too_much = number(written).minus(@running.size()).sign() > 0
  if is_too_much { :wrong } else { @judge_line(exact, written) }
}

// Notes a line or a discount, whose sign is 1 for a charge and -1 for a credit.
fn Clerk.move(edit self, sign: Int, exact: Number, written: Amount, judgment: Judgment) {
  error = number(written).minus(exact)
  @notes.push(Note { judgment, should_be: exact, own: error.times(int(sign)), inherited: int(0) })
  @running = @running.plus(number(written).times(int(sign)))
}

fn Clerk.add_line(edit self) {
  var line = Line { written: @any(@money) }, exact = number(line.written)
  if @rng.chance(0.8) {
    currency = if @rng.chance(0.3) { any_ladder(edit @rng, "foreign") } else { @money }
    price = @any(currency)
    if @rng.chance(0.5) {
      most = [20, Int.max_value()][Int(@rng.chance(0.1))]
      count = any_up_to(edit @rng, most)
      (line.pricing, exact) = (Pricing.count(count, price), number(price).times(int(count)))
    } else {
      goods = any_ladder(edit @rng, "goods")
      (quantity, per) = (@any(goods), @any(goods, 1))
      line.pricing = :quantity(quantity, Rate(price, per))
      exact = number(price).times(number(quantity)).over(number(per))
    }

    if currency != @money {
      (theirs, ours) = (@any(currency, 1), @any(@money, 1))
      line.conversion = if @rng.chance(0.5) {
        Conversion(theirs, ours)
      } else {
        Conversion(ours, theirs)
      }

      exact = exact.times(number(ours)).over(number(theirs))
    }

    line.written = @write(exact)
  }

  sign = if @rng.chance(0.6) { 1 } else { -1 }
  @move(sign, exact, line.written, @judge_line(exact, line.written))
  @true_balance = @true_balance.plus(exact.times(int(sign)))
  @entries.push(if sign > 0 { :charge(line) } else { :credit(line) })
}

fn Clerk.add_discount(edit self) {
  off = @any(@money)
  per = off.plus(@any(@money, Int(off.is_zero())))
  rate = number(off).over(number(per))
  for edit note in @notes {
    note.own = note.own.minus(note.own.times(rate))
    note.inherited = note.inherited.minus(note.inherited.times(rate))
  }

  @true_balance = @true_balance.minus(@true_balance.times(rate))

  exact = @running.size().times(rate)
  written = @write(exact)
  @move(if @running.sign() < 0 { 1 } else { -1 }, exact, written, @judge_discount(exact, written))
  @entries.push(:discount(Rate(off, per), written))
}

// Copies a balance, usually correctly. The last of the three is what the copy is worth.
fn Clerk.write_balance(edit self, balance: Number) -> (Direction, Amount, Number) {
  written = if @rng.chance(0.6) {
    @money.from_smallest(balance.above.magnitude)
  } else {
    @write(balance.size())
  }

  is_owed = (balance.sign() >= 0) == @rng.chance(0.9)
  copied = number(written).times(int(if is_owed { 1 } else { -1 }))
  (if is_owed { :owed } else { :in_favor }, written, copied)
}

fn Clerk.judge_balance(self, error: Number) -> Judgment {
  if error.sign() == 0 { :right } else { :wrong_under(@unit_of(error)) }
}

fn Clerk.add_total(edit self) {
  (direction, written, total) = @write_balance(@running)
  error = total.minus(@running)
  @notes.push(Note {
    judgment: @judge_balance(error),
    should_be: @running,
    own: error,
    inherited: int(0),
  })

  @running = total
  @entries.push(:total(direction, written))
}

fn Clerk.bring_forward(edit self, earlier: Rendered) {
  (direction, written, copied) = @write_balance(earlier.written_balance)
  miscopy = copied.minus(earlier.written_balance)
  inherited = earlier.written_balance.minus(earlier.true_balance)
  @notes.push(Note {
    judgment: @judge_balance(miscopy),
    should_be: earlier.written_balance,
    own: miscopy,
    inherited,
  })

  @running = @running.plus(copied)
  @true_balance = @true_balance.plus(earlier.true_balance)
  @entries.push(:brought_forward(earlier.report, direction, written))
}

// Returns the symbol of the smallest unit in which the error isn't zero.
fn Clerk.unit_of(self, error: Number) -> Text {
  var count = error.size()
  for index, base in reverse @money.bases() {
    count = count.over(int(base))
    if not count.equals(count.floor()) { return @money.symbols()[index + 1] }
  }

  @money.symbols()[0]
}

// Spells out a number's size as a report should.
fn Clerk.spell(self, number: Number) -> Text {
  count = number.size().floor()
  amount = @money.from_smallest(count.above.magnitude)
  part = number.size().minus(count)
  if part.sign() == 0 { return "{amount}" }

  common = whole(part.above.magnitude.gcd(part.below.magnitude)).above
  above = Number { above: part.above, below: common }.floor().above
  below = Number { above: part.below, below: common }.floor().above

  // Both kinds of ladder here end in a symbol that follows its figure.
  fraction = "{above}/{below} of 1{@money.symbols()[@money.bases().size]}"
  if count.sign() == 0 { fraction } else { "{amount} and {fraction}" }
}

fn Clerk.spell_balance(self, balance: Number) -> Text {
  "{@spell(balance)}{[" in the buyer's favor", "", " owed"][balance.sign() + 1]}"
}

fn Clerk.spell_effect(self, effect: Number) -> Text {
  if effect.sign() == 0 { return "left the balance unchanged" }
  "{if effect.sign() > 0 { "raised" } else { "lowered" }} the balance by {@spell(effect)}"
}

// Returns the report's lines, but for the last.
fn Clerk.lines(self) -> List<Text> {
  var lines = List<Text>()
  for index, note in @notes {
    opening = "Entry {index + 1} is {note.judgment}"
    inherited = "earlier invoice's error {@spell_effect(note.inherited)}."
    if note.judgment != :right {
      is_balance = @entries[index] is :total(..) | :brought_forward(..)
      should_be = if is_balance { @spell_balance(note.should_be) } else { @spell(note.should_be) }
      line = "{opening}: it should be {should_be}, and it {@spell_effect(note.own)}."
      lines.push(if note.inherited.sign() == 0 { line } else { "{line} An {inherited}" })
    } else if note.inherited.sign() != 0 {
      lines.push("{opening}, but an {inherited}")
    }
  }

  lines.push("The written balance is {@spell_balance(@running)}.")
  lines.push("The true balance is {@spell_balance(@true_balance)}.")
  lines
}

fn any_money(edit rng: Rng) -> Ladder {
  if rng.chance(0.5) { sterling() } else { any_ladder(edit rng, "money") }
}

// Returns a clerk who has written one invoice, which may bring forward any of the earlier ones.
fn write_invoice(take rng: Rng, money: Ladder, earlier: [Rendered]) -> Clerk {
  var clerk = Clerk { rng, money, running: int(0), true_balance: int(0) }
  if clerk.rng.chance(0.5) { clerk.step = clerk.any(money, 1) }
  for _ in 0..clerk.rng.below(10) {
    match clerk.rng.below(if earlier.is_empty() { 5 } else { 7 }) {
      0 => clerk.add_total()
      1 => clerk.add_discount()
      5 | 6 => clerk.bring_forward(earlier[clerk.rng.below(earlier.size)])
      else => clerk.add_line()
    }
  }

  clerk.add_total()
  clerk
}

// Has the package check what the clerk wrote.
fn Clerk.render(self) -> Rendered {
  report = check(@entries, ladder: @money, step: @step)
  Rendered { report, written_balance: @running, true_balance: @true_balance }
}

fn expect_finding(finding: Finding, entry: Entry, note: Note) {
  expect finding.judgment == note.judgment
  expect_figure(finding.should_be, note.should_be, entry is :total(..) | :brought_forward(..))
  expect shift(finding.effect).equals(note.effect())
  expect (finding.effect is :unchanged) == (note.effect().sign() == 0)
  is_miscopy = entry is :brought_forward(..) and note.judgment != :right
  expect (finding.miscopy is not none) == is_miscopy
  if finding.miscopy is some(miscopy) {
    expect shift(miscopy.own).equals(note.own) and shift(miscopy.inherited).equals(note.inherited)
  }
}

// Compares every field of the report, and every word that it prints, with the clerk's notes.
fn Clerk.expect_report(self, report: Report) {
  expect_figure(report.written_balance, @running, true)
  expect_figure(report.true_balance, @true_balance, true)
  expect report.findings.size == @notes.size

  var effects = int(0)
  for index, finding in report.findings {
    expect finding.number == index + 1
    expect_finding(finding, @entries[index], @notes[index])
    effects = effects.plus(shift(finding.effect))
  }

  expect effects.equals(@running.minus(@true_balance))
  expect report.passes() == not @notes.any(note => note.judgment is :wrong | :wrong_under(_))
  verdict = if report.passes() { "passes" } else { "doesn't pass" }
  expect "{report}" == "{@lines().join("\n")}\nThe invoice {verdict}."
}

fn expect_agreement(seed: Int) {
  var rng = random.new(seed)
  money = any_money(edit rng)
  clerk = write_invoice(rng, money, [])
  report = clerk.render().report
  clerk.expect_report(report)

  // With nothing brought forward, a right entry is never printed.
  expect "{report}".lines().size == report.findings.count(finding => finding.judgment != :right) + 3
}

fn expect_agreement_on_account(seed: Int) {
  var rng = random.new(seed), account = List<Rendered>()
  money = any_money(edit rng)
  for _ in 0..4 {
    clerk = write_invoice(random.new(rng.below(Int.max_value())), money, account)
    rendered = clerk.render()
    clerk.expect_report(rendered.report)
    account.push(rendered)
  }
}

test "a report agrees with the clerk's notes" { expect_agreement(each(0..500)) }
test "a report agrees with the clerk's notes, on any seed" (seed: Int) { expect_agreement(seed) }

test "an account's reports agree with the clerk's notes" {
  expect_agreement_on_account(each(0..150))
}

test "an account's reports agree with the clerk's notes, on any seed" (seed: Int) {
  expect_agreement_on_account(seed)
}

part of mixedunits

// One entry of an invoice. Each has the amount that the clerk wrote, on the invoice's ladder.
pub type Entry =
  | charge(Line)
  | credit(Line)

  // The rate is within the invoice's ladder, such as 1s in the pound, and applies to the running
  // total. It's a credit, or a charge if the running total is in the buyer's favor.
  | discount(Rate, written: Amount)
  | total(Direction, written: Amount)

  // The balance of an earlier invoice on the same ladder, as in "To account rendered".
  | brought_forward(earlier: Report, Direction, written: Amount)

// Whether a total or a balance is owed by the buyer, or is in the buyer's favor.
pub type Direction = owed | in_favor

pub data Line {
  pricing: Pricing = :plain,

  // Only for a price that's on another ladder than the invoice's. It has to join the two.
  conversion: Conversion? = none,
  written: Amount,
}

// How a line's exact price is found. A plain line's is the amount that was written.
pub type Pricing = plain | count(Int, each: Amount) | quantity(Amount, Rate)

// Why an entry can't be judged.
pub type EntryError =
  | different_ladders(expected: Text, given: Text)
  | wrong_conversion(priced_in: Text, invoiced_in: Text)
  | needless_conversion
  | negative_count
  | discount_over_whole
  | repeated_reference(Text)

EntryError is Shown {
  fn text(self) -> Text {
    match self {
      :different_ladders(expected, given) => "{Mismatch { expected, given }}"
      :wrong_conversion(priced_in, invoiced_in) => "the conversion doesn't join the price's ladder, {priced_in}, to the invoice's, {invoiced_in}"
      :needless_conversion =>
        "there's a conversion, but the price is already on the invoice's ladder"
      :negative_count => "a count can't be negative"
      :discount_over_whole => "a discount can't be more than the whole"
      :repeated_reference(reference) => "the invoice \"{reference}\" would be counted twice"
    }
  }
}

pub fn Entry.written(self) -> read Amount {
  match self {
    :charge(line) | :credit(line) => line.written
    :discount(_, written) | :total(_, written) | :brought_forward(_, _, written) => written
  }
}

// Returns what the entry should do to a balance on this ladder.
fn Entry.change(self, money: Ladder) -> Change fails EntryError | Mismatch {
  claim succeeds == @fits(money)
  claim if succeeds { result.is_that_of(self, money) }
  claim never fails :repeated_reference(_)

  money.check_same(@written().ladder)
  match self {
    :charge(line) => :add(line.price(money))
    :credit(line) => :add(line.price(money).negated())
    :discount(rate, _) => {
      money.check_same(rate.price_ladder)
      money.check_same(rate.quantity_ladder)
      left = rate.denominator.checked_sub(rate.numerator) else fail :discount_over_whole
      proof rate.what_it_leaves()
      :scale(Ratio(left, rate.denominator))
    }
    :total(..) => :keep
    :brought_forward(earlier, ..) => {
      money.check_same(earlier.true_balance.amount.ladder)
      :add(earlier.true_balance.to_ratio())
    }
  }
}

// Balances are in the smallest unit, and are negative when they're in the buyer's favor.
type Change = add(Ratio) | scale(Ratio) | keep

fn Change.applied_to(self, balance: Ratio) -> Ratio {
  claim result.value() == @after(balance.value())

  match self {
    :add(price) => balance.plus(price)
    :scale(share) => balance.times(share)
    :keep => balance
  }
}

// Returns the clerk's running total after this entry, given the one before it.
fn Entry.as_written(self, running: Integer) -> Integer {
  claim result.value() == @running_after(running.value())

  written = @written().to_smallest().to_integer()
  prove if running.negative { not running.magnitude.is_zero() }
  match self {
    :charge(_) | :brought_forward(_, :owed, _) => running.add(written)
    :credit(_) | :brought_forward(_, :in_favor, _) => running.sub(written)
    :discount(..) => if running.negative { running.add(written) } else { running.sub(written) }
    :total(:owed, _) => written
    :total(:in_favor, _) => written.neg()
  }
}

// Returns the exact price, in the smallest unit of the invoice's ladder.
fn Line.price(self, money: Ladder) -> Ratio fails EntryError | Mismatch {
  claim succeeds == @fits(money)
  claim if succeeds { result.value() == @exact_price(money) }

  match @pricing {
    :plain => @converted(@written.to_ratio(), @written.ladder, money)
    :count(count, each) => {
      if count < 0 { fail :negative_count }
      @converted(each.to_ratio().times(Ratio.whole(Integer.from_int(count))), each.ladder, money)
    }
    :quantity(quantity, rate) => {
      rate.quantity_ladder.check_same(quantity.ladder)
      @converted(quantity.to_ratio().times(rate.to_ratio()), rate.price_ladder, money)
    }
  }
}

fn Line.converted(self, price: Ratio, priced_in: Ladder, money: Ladder) -> Ratio
    fails EntryError | Mismatch {
  conversion = @conversion else {
    money.check_same(priced_in)
    return price
  }

  // Ignoring it could pass a price in pounds Scots that was entered as sterling.
  if priced_in.is_same_as(money) { fail :needless_conversion }
  (onward, back) = (conversion.rate_from(priced_in), conversion.rate_from(money))
  if onward is some(rate) and back is not none { return price.times(rate.to_ratio()) }
  fail :wrong_conversion(priced_in.name(), money.name())
}

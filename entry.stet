part of mixedunits

// One entry of an invoice. Each has the amount that the clerk wrote, on the invoice's ladder.
pub type Entry = charge(Line) | credit(Line) | total(Direction, written: Amount)

// Whether a total or a balance is owed by the buyer, or is in the buyer's favor.
pub type Direction = owed | in_favor

pub data Line { pricing: Pricing = :plain, written: Amount }

// How a line's exact price is found. A plain line's is the amount that was written.
pub type Pricing = plain | count(Int, each: Amount) | quantity(Amount, Rate)

// Why an entry can't be judged.
pub type EntryError = different_ladders(expected: Text, given: Text) | negative_count

EntryError is Shown {
  fn text(self) -> Text {
    match self {
      :different_ladders(expected, given) => "{Refusal.different_ladders(expected, given)}"
      :negative_count => "a count can't be negative"
    }
  }
}

pub fn Entry.written(self) -> read Amount {
  match self {
    :charge(line) | :credit(line) => line.written
    :total(_, written) => written
  }
}

// Returns what the entry should do to a balance on this ladder.
fn Entry.change(self, money: Ladder) -> Change fails EntryError {
  money.check_fits(@written().ladder)
  match self {
    :charge(line) => :add(line.price(money))
    :credit(line) => :add(line.price(money).negated())
    :total(..) => :keep
  }
}

// Balances are in the smallest unit, and are negative when they're in the buyer's favor.
type Change = add(Ratio) | keep

fn Change.applied_to(self, balance: Ratio) -> Ratio {
  match self {
    :add(price) => balance.plus(price)
    :keep => balance
  }
}

// Returns the clerk's running total after this entry, given the one before it.
fn Entry.as_written(self, running: Integer) -> Integer {
  written = @written().to_smallest().to_integer()
  match self {
    :charge(_) => running.add(written)
    :credit(_) => running.sub(written)
    :total(:owed, _) => written
    :total(:in_favor, _) => written.neg()
  }
}

// Returns the exact price, in the smallest unit of the invoice's ladder.
fn Line.price(self, money: Ladder) -> Ratio fails EntryError {
  match @pricing {
    :plain => @written.to_ratio()
    :count(count, each) => {
      if count < 0 { fail :negative_count }
      money.check_fits(each.ladder)
      each.to_ratio().times(Ratio.whole(Integer.from_int(count)))
    }
    :quantity(quantity, rate) => {
      rate.quantity_ladder.check_fits(quantity.ladder)
      money.check_fits(rate.price_ladder)
      quantity.to_ratio().times(rate.to_ratio())
    }
  }
}

fn Ladder.check_fits(self, other: Ladder) fails EntryError {
  if not @is_same_as(other) { fail :different_ladders(@name(), other.name()) }
}

fn Amount.to_ratio(self) -> Ratio { Ratio.whole(@to_smallest().to_integer()) }

fn Rate.to_ratio(self) -> Ratio { Ratio(@numerator, @denominator) }

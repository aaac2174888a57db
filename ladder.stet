part of mixedunits

// A series of units, each of which is a whole number of the next. It's cheap to copy. Two ladders
// are the same if their names, symbols and bases all are.
pub type Ladder { definition: Frozen<Definition> }

Ladder is Equal

type Definition {
  name: Text,

  // These two start from the largest unit, which has a symbol but no base.
  symbols: List<Text>,
  bases: List<Base>,

  // The three fields above as one string, which is several times quicker to compare.
  identity: Text,

  // The lowest word's is first.
  layouts: List<Layout>,
}
  claim @symbols.size == @bases.size + 1
  claim @identity.bytes == identity_of(@name, @symbols, @bases)
  claim word.is_laid_out(@layouts, @bases.reversed())

  // So the same bases always have the same layouts.
  claim word.lay_out(@bases.reversed()) returns _ and @layouts == word.lay_out(@bases.reversed())

Definition is Equal

// Why a ladder can't be defined.
pub type LadderError = blank_symbol | repeated_symbol(Text) | base_below_two(Text)

LadderError is Shown {
  fn text(self) -> Text {
    match self {
      :blank_symbol => "a unit's symbol is blank"
      :repeated_symbol(symbol) => "two units have the symbol {symbol}"
      :base_below_two(symbol) => "the base of {symbol} must be at least 2"
    }
  }
}

// Defines a ladder from its largest unit down. Each smaller unit has a symbol and a base, which is
// how many of it make one of the unit before, as in Ladder("sterling", "£", [("s", 20), ("d",
// 12)]).
pub fn Ladder.new(name: Str, largest: Str, smaller: [(Str, Int)]) -> Ladder fails LadderError {
  claim succeeds
    == (smaller.all(((_, base)) => base >= 2)
      and are_good_symbols([largest] + smaller.map(((symbol, _)) => symbol)))
  claim if succeeds { result.name() == name and result.symbols()[0] == largest }
  claim if succeeds { result.bases().size == smaller.size }
  claim if succeeds {
    every index, (symbol, base) in smaller {
      result.symbols()[index + 1] == symbol and result.bases()[index] == base
    }
  }

  var symbols: List<Text> = [largest], bases = List<Base>()
  var identity = "{name.size}:{name}{largest.size}:{largest}"
  for index, (symbol, base) in smaller {
    invariant symbols.size == index + 1 and bases.size == index
    invariant every at in 0..index {
      symbols[at + 1] == smaller[at].0 and bases[at] == smaller[at].1
    }

    spec (symbols_before, bases_before) = (symbols, bases)
    symbols.push(symbol)
    bases.push(Base.of(base) else fail :base_below_two(symbol))
    identity.add("{symbol.size}:{symbol}{base},")
    proof identity_grows(name, symbols_before, bases_before, symbol, base)
  }

  check_symbols(symbols)
  layouts = word.lay_out(bases.reversed())
  Ladder { definition: Frozen.of(Definition { name, symbols, bases, identity, layouts }) }
}

// Whether none is blank, and no two are the same.
pub spec fn are_good_symbols(symbols: [Text]) -> Bool {
  every index, symbol in symbols { not symbol.is_blank() and not symbols[..index].has(symbol) }
}

fn check_symbols(symbols: [Text]) fails LadderError {
  claim succeeds == are_good_symbols(symbols)

  var seen = Set<Text>()
  for index, symbol in symbols {
    invariant every text: Text { seen.has(text) == symbols[..index].has(text) }

    if symbol.is_blank() { fail :blank_symbol }
    if seen.has(symbol) { fail :repeated_symbol(symbol) }
    seen.add(symbol)
  }
}

pub fn Ladder.name(self) -> Str { @definition.name }

// Returns each unit's symbol, from the largest down.
pub fn Ladder.symbols(self) -> [Text] { @definition.symbols }

// Returns the base of each unit but the largest, in the same order.
pub fn Ladder.bases(self) -> List<Int> { @definition.bases.map(base => Int(base)) }

// Gives the same answer as ==, faster.
pub fn Ladder.is_same_as(self, other: Ladder) -> Bool {
  claim result
    == (@name() == other.name() and @symbols() == other.symbols() and @bases() == other.bases())
  claim result == (self == other) and result == identical(self, other)

  proof identity_is_unique(@definition.value, other.definition.value)
  @definition.identity == other.definition.identity
}

// A ladder that's out of place, and one that would do there, by their names. Refusal, EntryError
// and InvoiceError each have a case for it.
data Mismatch { expected: Text, given: Text }

// Returns the mismatch of two ladders that are different, but are both called this.
fn shared_name(name: Str) -> Mismatch { Mismatch { expected: name, given: name } }

Mismatch is Shown {
  fn text(self) -> Text {
    if @expected == @given {
      return "two ladders called {@given} have different symbols or bases"
    }

    "an amount in {@given} is on another ladder than {@expected}"
  }
}

fn Mismatch.refusal(take self) -> Refusal { :different_ladders(@expected, @given) }

fn Ladder.check_same(self, given: Ladder) fails Mismatch {
  if not @is_same_as(given) { fail Mismatch { expected: @name(), given: given.name() } }
}

// Refuses an amount on another ladder, for the calls that fail with a Refusal.
fn Ladder.check_amount(self, amount: Amount) fails Refusal {
  @check_same(amount.ladder) catch mismatch { fail mismatch.refusal() }
}

// Returns the masks for one of an amount's words.
fn Ladder.masks_at(self, position: Size) -> Masks {
  claim result == @layout_at(position).masks

  @definition.layouts.get(position)?.masks else word.binary
}

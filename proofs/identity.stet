// Shows that a ladder's identity can be read in only one way.
part of mixedunits

spec fn unit_identity(symbol: Text, base: Int) -> [u8] { sized_text(symbol) + decimal(base) + "," }

spec fn units_identity(symbols: [Text], bases: [Base]) -> [u8] {
  if symbols.is_empty() or bases.is_empty() { return [] }
  unit_identity(symbols[0], bases[0]) + units_identity(symbols[1..], bases[1..])
}

spec fn identity_of(name: Str, symbols: [Text], bases: [Base]) -> [u8] {
  if symbols.is_empty() { return [] }
  sized_text(name) + sized_text(symbols[0]) + units_identity(symbols[1..], bases)
}

proof fn units_identity_grows(symbols: [Text], bases: [Base], symbol: Text, base: Base) {
  require symbols.size == bases.size
  claim units_identity(symbols + [symbol], bases + [base])
    == units_identity(symbols, bases) + unit_identity(symbol, base)

  if not symbols.is_empty() { units_identity_grows(symbols[1..], bases[1..], symbol, base) }
}

proof fn identity_grows(name: Str, symbols: [Text], bases: [Base], symbol: Text, base: Base) {
  require symbols.size == bases.size + 1
  claim identity_of(name, symbols + [symbol], bases + [base])
    == identity_of(name, symbols, bases) + unit_identity(symbol, base)

  units_identity_grows(symbols[1..], bases, symbol, base)
}

proof fn text_is_read_first(a: [u8], after_a: [u8], b: [u8], after_b: [u8]) {
  require sized_text(a) + after_a == sized_text(b) + after_b
  claim a == b and after_a == after_b

  // A text that starts with its size can end in only one place.
  sized_apart(a, after_a, b, after_b)
}

proof fn units_are_unique(
  symbols: [Text],
  bases: [Base],
  other_symbols: [Text],
  other_bases: [Base],
) {
  require symbols.size == bases.size, other_symbols.size == other_bases.size
  require units_identity(symbols, bases) == units_identity(other_symbols, other_bases)
  claim symbols == other_symbols and bases == other_bases

  if not symbols.is_empty() and not other_symbols.is_empty() {
    rest = units_identity(symbols[1..], bases[1..])
    other_rest = units_identity(other_symbols[1..], other_bases[1..])
    text_is_read_first(
      symbols[0],
      decimal(bases[0]) + "," + rest,
      other_symbols[0],
      decimal(other_bases[0]) + "," + other_rest,
    )
    units_are_unique(symbols[1..], bases[1..], other_symbols[1..], other_bases[1..])
  }
}

proof fn identity_is_unique(a: Definition, b: Definition) {
  claim (a.identity == b.identity)
    == (a.name == b.name and a.symbols == b.symbols and a.bases == b.bases)
  claim if a.identity == b.identity { a == b }

  if a.identity == b.identity {
    (units, other_units) =
      (units_identity(a.symbols[1..], a.bases), units_identity(b.symbols[1..], b.bases))
    text_is_read_first(
      a.name,
      sized_text(a.symbols[0]) + units,
      b.name,
      sized_text(b.symbols[0]) + other_units,
    )
    text_is_read_first(a.symbols[0], units, b.symbols[0], other_units)
    units_are_unique(a.symbols[1..], a.bases, b.symbols[1..], b.bases)
  }
}

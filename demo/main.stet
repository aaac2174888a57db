// Checks a stationer's invoice of the 1780s, whose clerk forgot a carry.
import mixedunits { Conversion, Invoice, Ladder, Line, Rate }

fn main() {
  sterling = Ladder("sterling", "£", [("s", 20), ("d", 12)])
  paper = Ladder("paper", " reams", [(" quires", 20), (" sheets", 24)])
  guineas = Ladder("guineas", " gns", [("s", 21), ("d", 12)])

  volume = sterling.amount([0, 7, 6])
  books = Line { pricing: :count(13, volume), written: sterling.amount([4, 17, 6]) }
  Console.print("1. 13 volumes at {volume}: {books.written}")

  quantity = paper.amount([2, 7, 12])
  ream_price = sterling.of(17, "s")
  foolscap = Line {
    pricing: :quantity(quantity, Rate(ream_price, paper.of(1, " reams"))),
    written: sterling.amount([2, 0, 4]),
  }

  Console.print("2. {quantity} at {ream_price} a ream: {foolscap.written}")

  atlas = Line {
    pricing: :count(1, guineas.amount([3, 10, 6])),
    conversion: Conversion(guineas.of(1, " gns"), sterling.of(21, "s")),
    written: sterling.amount([3, 13, 6]),
  }

  Console.print("3. An atlas at three and a half guineas: {atlas.written}")

  total = sterling.amount([10, 10, 4])
  Console.print("4. Total: {total}")

  invoice = Invoice {
    ladder: sterling,
    entries: [:charge(books), :charge(foolscap), :charge(atlas), :total(:owed, total)],
  }

  Console.print("\n{invoice.check()}")

  working = sterling.working([books.written, foolscap.written, atlas.written])
  Console.print("\n{working}")

  split = working.total.divide(3)
  Console.print("Three partners owe {split.share} each, with {split.remainder} over.")
}

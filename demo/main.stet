// Checks a stationer's invoice of the 1780s, whose clerk forgot a carry.
import mixedunits { Conversion, Ladder, Rate }

fn main() {
  sterling = Ladder("sterling", "£", [("s", 20), ("d", 12)])
  paper = Ladder("paper", " reams", [(" quires", 20), (" sheets", 24)])
  guineas = Ladder("guineas", " gns", [("s", 21), ("d", 12)])

  volume = sterling.amount([0, 7, 6])
  books = volume.times(13)
  Console.print("13 volumes at {volume}: {books}")

  foolscap = paper.amount([2, 7, 12])
  ream_price = sterling.of(17, "s")
  cost = Rate(ream_price, paper.of(1, " reams")).price(foolscap)
  Console.print("{foolscap} at {ream_price} a ream: {cost.amount}, and {cost.remainder}d over")

  guinea = Conversion(guineas.of(1, " gns"), sterling.of(21, "s"))
  atlas = guinea.convert(guineas.amount([3, 10, 6])).amount
  Console.print("An atlas at three and a half guineas: {atlas}")

  working = sterling.working([books, cost.amount, atlas])
  Console.print("\n{working}")

  written = sterling.amount([10, 10, 4])
  Console.print("The clerk wrote {written}, which is {working.check(written)}.")

  split = working.total.divide(3)
  Console.print("Three partners owe {split.share} each, with {split.remainder} over.")
}

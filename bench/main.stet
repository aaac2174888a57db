// Times each kind of call on a ledger of a million rows, beside plain place-by-place addition.
import mixedunits { Amount, Column, Ladder, Rate }
import random
import extra/timing

const row_count = 1_000_000

data Plain { pounds: Int, shillings: Int, pence: Int }

fn plain_total(rows: [Plain]) -> Plain {
  var pounds = 0, shillings = 0, pence = 0
  for row in rows {
    pounds += row.pounds
    shillings += row.shillings
    pence += row.pence
    if pence >= 12 { (shillings, pence) = (shillings + 1, pence - 12) }
    if shillings >= 20 { (pounds, shillings) = (pounds + 1, shillings - 20) }
  }

  Plain { pounds, shillings, pence }
}

fn main() {
  sterling = Ladder("sterling", "£", [("s", 20), ("d", 12)])
  var rng = random.new(1)
  plain = List.filled_by(row_count, _ => {
    Plain { pounds: rng.below(100), shillings: rng.below(20), pence: rng.below(12) }
  })

  var amounts = List<Amount>(), column = Column(sterling)
  for row in plain {
    amounts.push(sterling.amount([row.pounds, row.shillings, row.pence]))
  }

  for amount in amounts { column.push(amount) }
  rate = Rate(sterling.of(19, "s"), sterling.of(1, "£"))

  sizes = timing.inputs([row_count])
  samples = timing.inputs(amounts[..1000])
  report = timing.run((edit bench) => {
    bench.time("all rows, plain", sizes, size => plain_total(plain[..size]))
    bench.time("all rows, list", sizes, size => sterling.total(amounts[..size]))
    bench.time("all rows, column", sizes, size => column.subtotal(0, size))
    bench.time("all rows, working", sizes, size => sterling.working(amounts[..size]).steps.size)
    bench.time("amount", timing.inputs(plain[..1000]), row => {
      sterling.amount([row.pounds, row.shillings, row.pence])
    })

    bench.time("places", samples, amount => amount.places())
    bench.time("plus", samples, amount => amount.plus(amounts[0]))
    bench.time("minus", samples, amount => amount.minus(amount))
    bench.time("times", samples, amount => amount.times(37))
    bench.time("divide", samples, amount => amount.divide(37))
    bench.time("price", samples, amount => rate.price(amount).amount)
  })

  Console.print(report.text())
}

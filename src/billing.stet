// What a shopper pays.

pub type Cents = Int where 0 <= it <= 100_000_000
pub type Amount = Int where 1 <= it <= 1_000_000_000  // Of grams, milliliters or pieces.
pub type Quantity = Int where 1 <= it <= 1_000
pub type Missing = Int where 0 <= it <= 1_000

// Each of its packages takes the place of one that's missing.
pub data Substitute { quantity: Quantity, price: Cents }

// `price` is what one package cost when the order was placed.
pub data Line { ordered: Quantity, price: Cents, missing: Missing, substitutes: List<Substitute> }
  where substitutes.sum(each => each.quantity) <= missing <= ordered

// What one package of a substitute costs the shopper. The store bears any difference.
pub fn substitute_charge(original: Cents, substitute: Cents) -> Cents {
  claim result <= original and result <= substitute
  claim result == original or result == substitute

  min(original, substitute)
}

// A missing package that isn't replaced costs nothing.
pub spec fn owed(line: Line) -> Int {
  (line.ordered - line.missing) * line.price
    + line.substitutes.sum(each => each.quantity * min(each.price, line.price))
}

pub fn Line.total(self) -> Int {
  claim result == owed(self)
  claim 0 <= result <= @ordered * @price

  var total = (@ordered - @missing) * @price
  for at, substitute in @substitutes {
    invariant 0
      <= total
      <= (@ordered - @missing + @substitutes[..at].sum(each => each.quantity)) * @price

    total += substitute.quantity * substitute_charge(@price, substitute.price)
  }

  total
}

pub data Bill { as_ordered: Int, to_pay: Int }

pub fn bill(lines: [Line]) -> Bill {
  claim result.as_ordered == lines.sum(line => line.ordered * line.price)
  claim result.to_pay == lines.sum(line => owed(line))
  claim 0 <= result.to_pay <= result.as_ordered

  var as_ordered = 0, to_pay = 0
  for line in lines {
    as_ordered += line.ordered * line.price
    to_pay += line.total()
  }

  Bill { as_ordered, to_pay }
}

// What a shopper pays.

pub const max_quantity = 1_000

pub type Cents = Int where 0 <= it <= 100_000_000
pub type Amount = Int where 1 <= it <= 1_000_000_000  // Of grams, milliliters or pieces.
pub type Quantity = Int where 1 <= it <= max_quantity
pub type Missing = Int where 0 <= it <= 1_000

// Only the orders that were finished before substitutes were charged by amount go `by_package`.
pub type Pricing = by_amount | by_package

// What an item's substitutes are charged by. `size` and `price` are one package's, as it was
// ordered.
pub data Terms { pricing: Pricing, size: Amount, price: Cents, missing: Missing }

pub data Substitute { quantity: Quantity, size: Amount, price: Cents }

pub data Line { ordered: Quantity, terms: Terms, substitutes: List<Substitute> }
  where terms.missing <= ordered

pub spec fn due(terms: Terms, size: Int, price: Int) -> Int {
  match terms.pricing {
    :by_amount => min(price, terms.price * min(size, terms.size * terms.missing) / terms.size)
    :by_package => min(price, terms.price)
  }
}

// What one package of a substitute costs the shopper. The store bears any difference.
pub fn Terms.charge(self, size: Amount, price: Cents) -> Cents {
  claim result == due(self, size, price)
  claim result <= price

  // No gram of it costs more than a gram of what was ordered, and those that weren't missed are
  // free.
  claim if @pricing is :by_amount {
    result * @size <= @price * size and result <= @price * @missing
  }

  if @pricing is :by_package { return min(price, @price) }
  needed = min(size, @size * @missing)
  min(price, @price * needed / @size)
}

pub spec fn charged(line: Line) -> Int {
  line.substitutes.sum(each => each.quantity * due(line.terms, each.size, each.price))
}

// What's missing and isn't replaced costs nothing.
pub spec fn owed(line: Line) -> Int {
  Terms { price, missing, .. } = line.terms
  (line.ordered - missing) * price + min(charged(line), missing * price)
}

fn Line.charges(self) -> Int {
  claim result == charged(self)
  claim result >= 0
  claim if @terms.pricing is :by_package {
    result <= @substitutes.sum(each => each.quantity) * @terms.price
  }

  var total = 0
  for at, substitute in @substitutes {
    invariant if @terms.pricing is :by_package {
      total <= @substitutes[..at].sum(each => each.quantity) * @terms.price
    }

    total += substitute.quantity * @terms.charge(substitute.size, substitute.price)
  }

  total
}

// By how much the charges exceed what the missing packages would have cost.
pub fn Line.credit(self) -> Int {
  claim result == max(charged(self) - @terms.missing * @terms.price, 0)

  // An order that was finished by package never had more of those than were missing.
  claim if @terms.pricing is :by_package {
    result == 0 or @substitutes.sum(each => each.quantity) > @terms.missing
  }

  max(@charges() - @terms.missing * @terms.price, 0)
}

pub fn Line.total(self) -> Int {
  claim result == owed(self)
  claim 0 <= result <= @ordered * @terms.price

  (@ordered - @terms.missing) * @terms.price + @charges() - @credit()
}

pub data Bill { as_ordered: Int, to_pay: Int }

pub fn bill(lines: [Line]) -> Bill {
  claim result.as_ordered == lines.sum(line => line.ordered * line.terms.price)
  claim result.to_pay == lines.sum(line => owed(line))
  claim 0 <= result.to_pay <= result.as_ordered

  var as_ordered = 0, to_pay = 0
  for line in lines {
    as_ordered += line.ordered * line.terms.price
    to_pay += line.total()
  }

  Bill { as_ordered, to_pay }
}

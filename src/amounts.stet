// How much of an item is still to be replaced, and how much may go in the bag.
import sql { Row }
import ./billing { Amount, Missing, Quantity, max_quantity }

// The packages of one substitution.
pub data Batch { quantity: Quantity, size: Amount }
pub Batch is Row

// An item's missing packages, each of this `size`, and what's in the bag in their place.
pub data Gap { size: Amount, missing: Missing, batches: [Batch] }

const max_packages_per_missing_one = 4

// Either there are no more packages than are missing, or there are at most four for each, and the
// item would be short without any one of them.
pub spec fn fit(size: Int, missing: Int, batches: [Batch]) -> Bool {
  packages = batches.sum(each => each.quantity)
  replaced = batches.sum(each => each.quantity * each.size)
  packages <= missing
    or (packages <= 4 * missing and every each in batches { replaced - each.size < size * missing })
}

// Taking a substitution out needs no check.
pub proof fn the_rest_still_fit(size: Amount, missing: Missing, batches: [Batch], at: Int) {
  require 0 <= at < batches.size, fit(size, missing, batches)
  claim fit(size, missing, batches[..at] + batches[at + 1..])
}

fn Gap.packages(self) -> Int { @batches.sum(each => each.quantity) }

fn Gap.replaced(self) -> Int { @batches.sum(each => each.quantity * each.size) }

pub fn Gap.fits(self) -> Bool {
  claim result == fit(@size, @missing, @batches)

  smallest = @batches.min_by(each => each.size) else return true
  has_spare = @replaced() - smallest.size >= @size * @missing
  @packages() <= @missing
    or (@packages() <= max_packages_per_missing_one * @missing and not has_spare)
}

pub fn Gap.has_room_for(self, more: Batch) -> Bool {
  claim result == fit(@size, @missing, @batches + [more])

  Gap { ..self, batches: @batches + [more] }.fits()
}

pub spec fn short_by(gap: Gap) -> Int {
  max(gap.size * gap.missing - gap.batches.sum(each => each.quantity * each.size), 0)
}

pub fn Gap.short(self) -> Int {
  claim result == short_by(self)

  max(@size * @missing - @replaced(), 0)
}

spec fn could_record(gap: Gap, quantity: Int, size: Amount) -> Bool {
  Quantity.of(quantity) is some(valid)
    and fit(gap.size, gap.missing, gap.batches + [Batch { quantity: valid, size }])
}

// Of the quantities that could be recorded, it's the one whose amount is nearest to what's short,
// and the greater on a tie. It's 0 just when nothing is short, or none would fit.
pub spec fn is_best_quantity(gap: Gap, size: Amount, quantity: Int) -> Bool {
  short = short_by(gap)
  if quantity == 0 {
    return short == 0 or every other: Int { not could_record(gap, other, size) }
  }

  short > 0 and could_record(gap, quantity, size) and every other: Int {
    (off, other_off) = ((quantity * size - short).abs(), (other * size - short).abs())
    if could_record(gap, other, size) {
      off < other_off or (off == other_off and quantity >= other)
    }
  }
}

// How many packages of this size the picker should take.
pub fn Gap.best_quantity(self, size: Amount) -> Int {
  claim is_best_quantity(self, size, result)

  short = @short()
  if short == 0 { return 0 }

  nearest = max((2 * short + size) / (2 * size), 1)
  min(nearest, @room_for(size))
}

// The most packages of this size that one more substitution could have. Any fewer would fit too.
fn Gap.room_for(self, size: Amount) -> Int {
  proved require short_by(self) > 0
  claim result >= 0
  claim every quantity: Int {
    could_record(self, quantity, size) == (1 <= quantity <= result)
  }

  smallest = min(size, @batches.map(each => each.size).min() else size)
  with_none_spare = (@short() + smallest - 1) / size
  by_count = max_packages_per_missing_one * @missing - @packages()
  most = max(@missing - @packages(), min(by_count, with_none_spare))
  most.clamp(0, max_quantity)
}

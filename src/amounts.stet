// How much of an item is still to be replaced, and how much may go in the bag.
import sql { Row }
import ./billing { Amount, Missing, Quantity }

// The packages of one substitution.
pub data Batch { quantity: Quantity, size: Amount }
pub Batch is Row

// An item's missing packages, each of this `size`, and what's in the bag in their place.
pub data Gap { size: Amount, missing: Missing, batches: List<Batch> }

const max_packages_per_missing_one = 4

// Either there are no more packages than are missing, or there are at most four for each, and the
// item would be short without any one of them.
pub spec fn fit(size: Int, missing: Int, batches: [Batch]) -> Bool {
  packages = batches.sum(each => each.quantity)
  replaced = batches.sum(each => each.quantity * each.size)
  packages <= missing
    or (packages <= 4 * missing and every each in batches { replaced - each.size < size * missing })
}

// Taking a substitution out needs no check.
pub proof fn the_rest_still_fit(size: Amount, missing: Missing, batches: [Batch], at: Int) {
  require 0 <= at < batches.size, fit(size, missing, batches)
  claim fit(size, missing, batches[..at] + batches[at + 1..])
}

fn Gap.packages(self) -> Int { @batches.sum(each => each.quantity) }

fn Gap.replaced(self) -> Int { @batches.sum(each => each.quantity * each.size) }

pub fn Gap.fits(self) -> Bool {
  claim result == fit(@size, @missing, @batches)

  smallest = @batches.min_by(each => each.size) else return true
  has_spare = @replaced() - smallest.size >= @size * @missing
  @packages() <= @missing
    or (@packages() <= max_packages_per_missing_one * @missing and not has_spare)
}

pub fn Gap.has_room_for(self, more: Batch) -> Bool {
  claim result == fit(@size, @missing, @batches + [more])

  Gap { ..self, batches: @batches + [more] }.fits()
}

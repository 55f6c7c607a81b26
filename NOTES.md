# Notes

## Rules that must always hold
They're in a shopper's words.

- **Ingredients.** I'm offered a substitute with no date check only if every version that could be on
  sale is free of all that I avoid. A printed date that the picker is told to look for can't be on a
  package that has something I avoid, even where two versions share that date. A package whose
  ingredients are unknown never passes.
- **Dates.** A package that's out of date never passes. No date that's offered or recorded for my order
  has fewer days left than I asked for.
- **Offers.** A suitable replacement that could have those days left isn't kept from me, unless I
  declined it for that item. The one whose packages come nearest to the amount that I'm short comes
  first, then the cheapest for those packages.
- **Amounts.** An item's substitutes always fit. Either there are no more packages than are missing, or
  there are at most four for each missing one, and the item would be short without the smallest. An
  offer's quantity above 0, sent with a safe date while nothing has changed, is never refused as too much.
- **Price.** I never pay a cent more than I would have for what I ordered, however an item is made up.
  Nor do I pay more for each gram, milliliter or piece, unless my order was finished before substitutes
  were charged by amount.
- **Finishing.** My order can be finished just when all that I declined has been taken out, and each
  substitute is still suitable, for sale, and not known to be past its date that day. A restriction
  that I add while the order is open counts, and so does a name that staff add to what an ingredient
  contains.
- **Finished orders.** Their numbers never change, whether by an upgrade or by later edits to the catalog.
- **Corrections.** No single edit that drops a name from a list of ingredients, or removes a period,
  erases an ingredient of a package that could be on sale, unless staff call it a correction. A recipe
  that's made unknown doesn't remember its names.
- **Access.** No other shopper sees or changes my order or what I avoid, and only catalog staff change
  recipes.

## Other rules

### The shelf
- A package's printed date is the day it was made plus its shelf life. It's on sale through that
  date, in the store's time zone, and from the day that it's made.
- Periods may overlap, and both versions then count. So a new period doesn't end the one before it.
- Days before a product's `first_made_on` or after its `last_made_on` made nothing. Any other day that
  no period covers is unrecorded, including a removed period's. So ending a period without starting
  another stops all offers of that product, until `last_made_on` is set.
- An unrecorded day made an unknown recipe, which could carry any date up to the product's longest
  shelf life. Unknown ingredients don't pass even for a shopper who avoids nothing.
- Setting `last_made_on` ends the product's open periods on that day. They stay ended if it's cleared
  or moved later, so staff have to record what's made then.

### Ingredients and names
- Catalog staff keep one list of ingredients. A name that isn't on it is refused, even from a shopper,
  and so is a period with an empty list. An ingredient is never renamed or removed.
- Avoiding an ingredient rules out whatever contains it, at any depth, but not the other way round.
  So avoiding whey rules out milk only if staff say that milk contains whey. Nothing finds a link
  that they've left out.
- Ingredients and categories are compared without regard to case or surrounding spaces, and are shown
  in lower case.
- A new ingredient or category may hold only letters and their marks, decimal digits, ASCII punctuation
  and single plain spaces, or it gets 400. Letters and digits may be of any script, but ½ and ² are
  refused. So is a mark that isn't on a letter, and an invisible character, even a joiner or one that
  Unicode counts as a letter.
- A name that's already stored works however it's spelled, and adding such an ingredient again gets 409
  `name_taken`. A category is stored for as long as some product has it.

### Corrections
- Only the word `true` makes an edit a correction. Adding names needs no flag, and nor does changing
  `ingredients` to or from null.
- A 400 or a 404 comes before `rewrites_history`, which is given even if no package on sale has the
  name, or if another ingredient still contains it.
- Removing a period needs the flag unless it ended more than its product's longest shelf life before
  the store's day. It does even if it hasn't begun, or its ingredients are unknown.

### Orders and bills
- An item's price, size and unit are fixed when it's ordered, even if the price is cut later. A
  substitute's price and size are fixed when it's recorded, but its charge follows the missing count.
  A saving on one substitute doesn't raise another's charge.
- An order shows its products' current names, even once it's finished.
- `min_days_left` is a whole number, and can't be null. It's 0 if it's left out, or if the order was
  placed on a build that couldn't ask. The list of orders doesn't show it.
- A shopper's restrictions as they are now apply to all of their open orders. Any picker may work on
  any order.
- What the shopper ordered themselves is never checked, for ingredients, dates, days left or being for
  sale, once the order is placed.

### Offers
- A replacement has the unit that the item was ordered in, and the category that the item's product
  has now. Stock isn't tracked beyond what's missing in the same order, and no size is too far off to
  be listed.
- Where two quantities come equally near, an offer has the greater. It's at most 1,000, which is all
  that one substitution can record, and takes no account of the limit on an order's substitutions.
- Offers that come equally near go by the lowest `quantity` times `price_cents`, then the larger
  package, then the first in the catalog. Those with a quantity of 0 are compared by one package,
  against the size that the item was ordered in.
- Short dates alone are no reason for a date check. An unsuitable package is one, however short its
  date, until it's past that date. A picker isn't warned of those that the store hasn't pulled.
- Nothing is screened once an order is finished, so asking for its offers gets 409.

### Recording a substitute
- A refusal is a 409 with the first of these codes that applies: `finished`, `not_missing`,
  `not_a_replacement`, `declined`, `not_suitable`, `date_needed`, `date_not_safe`, `too_soon`,
  `too_many_substitutions` and `too_much`.
- A date that the picker sends has to be a safe one, even if no date check was asked for.
- `too_soon` is for a date with too few days left, or for no date if the product has none left.
- `too_much` is for substitutes that wouldn't fit. A lower missing count gets it too, after any other
  refusal.
- A retry of a substitution that has since been declined or undone gets 409, and doesn't put it back.
  Any other retry gets its first reply, even if its charge has changed since.

### Declining
- `to_take_out` goes by id, and shows each one's `id`, `product_id`, `name`, `quantity` and
  `printed_date`. They count toward the limit on an order's substitutions.
- A decline makes the item short again, and leaves its product's other substitutions. It can't be
  withdrawn, and stays in `to_take_out` even if the item is found after all.
- A picker's own undo lists nothing and bars nothing. But one that arrives just after a decline
  confirms it, and the product is barred.
- Declining or undoing gets 409 once the order is finished. Confirming a second time gets 404.
- A decline that was made on a build that kept no record of them isn't listed, and bars nothing.

### Finishing
- A refusal is a 409, and changes nothing. If anything is in `to_take_out`, it names the lowest such id,
  with the code `declined`. Otherwise it names the failing substitution with the lowest id, with the
  first of these codes that applies:
  - `no_longer_suitable`, if it doesn't pass for the day that it was picked, by the recipes and
    restrictions as they are now.
  - `not_for_sale`, if its product is off sale at the moment of finishing.
  - `expired`, if its printed date is before the store's day. If no date was sent, all the safe dates
    for the day that it was picked have to be, by the recipes as they're now recorded.
- Finishing takes no notice of `min_days_left`. Finishing an order again gets 200, and checks nothing.
- A finish that's already running starts again after a change to a substitute's product or periods, to
  the shopper's restrictions, or to which ingredients are ruled out for them. It doesn't for a change
  of day, which is read as the last check begins.
- A retry of a finish with the same `Idempotency-Key` gets 409 `already_done` if the bill is over 1 MiB.
  The order is finished, and `GET /orders/:id` shows its bill.
- Nothing finds the finished orders that a recall or a correction affects, and they show no sign of one.

### Accounts and privacy
- Pickers aren't shown what a shopper avoids, but can guess it from what's offered while the order is
  open. Ids are counted up, so a shopper can tell how many orders and items others have had.
- An account is closed by making it a new token, and throwing that away. Accounts can't be listed.
  Changing ADMIN_TOKEN ends no other token, even one that was made for the admin's own account.

### Limits
- The limits are 64 KiB in a request, 500 names in a list, 100 periods for a product, 100 years of shelf
  life, $1,000,000 for a package, and 100 open orders for a shopper. An order may have 500 items of up
  to 1,000 packages each, and 2,000 substitutions.
- There's no rate limit, so a caller can keep the database busy, and store any number of idempotency
  keys for a day.
- A category can be of any size, but a request has 30 s. Offers took 2 s for 1,000 products that each
  had 100 periods of 40 ingredients, and 11 s for 500 with the largest recipes allowed. A few times
  that would time out, as would finishing an order with that many different ones.
- Several pickers who ask for offers in a heavy category at once may get 500, which is worth a retry.
  With 300 products that each had 100 periods of 40 ingredients, 8 at once were fine, and 3 of 12 failed.

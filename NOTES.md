# Notes

## Rules that must always hold
They're in a shopper's words.

- **Ingredients.** I'm offered a substitute with no date check only if every version that could be on
  sale is free of all that I avoid. A printed date that the picker is told to look for can't be on a
  package that has something I avoid, even where two versions share that date. A package whose
  ingredients are unknown never passes.
- **Dates.** A package that's out of date never passes. No date that's offered or recorded for my order
  has fewer days left than I asked for.
- **Offers.** A suitable replacement that could have those days left isn't kept from me, unless I
  declined it for that item. The one whose packages come nearest to the amount that I'm short comes
  first, then the cheapest for those packages.
- **Amounts.** An item's substitutes always fit. Either there are no more packages than are missing, or
  there are at most four for each missing one, and the item would be short without the smallest. An
  offer's quantity above 0, sent with a safe date while nothing has changed, is never refused as too much.
- **Price.** I never pay a cent more than I would have for what I ordered, however an item is made up.
  Nor do I pay more for each gram, milliliter or piece, unless my order was finished before substitutes
  were charged by amount.
- **Finishing.** My order can be finished just when all that I declined has been taken out, and each
  substitute is still suitable, for sale, and not known to be past its date that day. A restriction
  that I add while the order is open counts, and so does a name that staff add to what an ingredient
  contains.
- **Finished orders.** Their numbers never change, whether by an upgrade or by later edits to the catalog.
- **Corrections.** No single edit that drops a name from a list of ingredients, or removes a period,
  erases an ingredient of a package that could be on sale, unless staff call it a correction. A recipe
  that's made unknown doesn't remember its names.
- **Access.** No other shopper sees or changes my order or what I avoid, and only catalog staff change
  recipes.

## Other rules
- A package's printed date is the day it was made plus its shelf life. It's on sale through that
  date, in the store's time zone, and from the day that it's made.
- The store is assumed to pull packages that are past their date. A picker who's asked for no date
  check isn't warned about those.
- Periods may overlap, and both versions then count. So a new period doesn't end the one before it.
- Days before a product's `first_made_on` or after its `last_made_on` made nothing. Any other day
  that no period covers is unrecorded, so ending a period without starting another stops all offers
  of that product, until `last_made_on` is set.
- An unrecorded day made an unknown recipe, which could carry any date up to the product's longest
  shelf life. Unknown ingredients don't pass even for a shopper who avoids nothing.
- A period can't lie outside those days, or keep longer than its product's longest shelf life.
- Setting `last_made_on` ends the product's open periods on that day, and none can be opened while
  it's set. They stay ended if it's cleared or moved later, so staff have to record what's made then.
- An empty list of ingredients is refused. Unknown ones are null.
- Only the word `true` makes an edit a correction. A 400 or a 404 comes before `rewrites_history`, which
  is given even if no package on sale has the name, or if another ingredient still contains it.
- Removing a period needs the flag even if it hasn't begun, or its ingredients are unknown.
- Catalog staff keep one list of ingredients, and say what each contains. A name that isn't on it is
  refused, even from a shopper.
- Ingredients and categories are compared without regard to case or surrounding spaces, and are shown
  in lower case. An ingredient is never renamed or removed.
- In a new name, a digit is a decimal one of any script, so ½ and ² are refused. So is a mark that isn't
  on a letter, and an invisible character, even a joiner or one that Unicode counts as a letter.
- A category is stored for as long as some product has it, and any other product can then be given it.
  Adding a stored ingredient again gets 409 `name_taken`, however it's spelled.
- Avoiding an ingredient rules out whatever contains it, at any depth, but not the other way round.
  So avoiding whey rules out milk only if staff say that milk contains whey. Nothing finds a link
  that they've left out, or two spellings such as "peanut" and "peanuts".
- A replacement has the unit that the item was ordered in, and the category that the item's product
  has now. It's for sale, and isn't missing in the same order. Stock isn't tracked otherwise, and no
  size is too far off to be listed.
- An offer's quantity is at most 1,000, which is all that one substitution can record. It takes no
  account of the limit on an order's substitutions.
- Offers with a quantity of 0 go by how near they are to the size that the item was ordered in.
- A date that the picker sends has to be a safe one, even if no date check was asked for.
- `min_days_left` can't be null, and the list of orders doesn't show it. `too_soon` comes before
  `too_many_substitutions`.
- A retry of a substitution that has since been declined or undone gets 409, and doesn't put it back.
- Any other retry of a substitution gets its first reply, even if its charge has changed since.
- A decline can't be withdrawn. It stays in `to_take_out` even if the item is found after all. A picker
  whose undo arrives just after it confirms it, and the product is barred.
- Declining or undoing gets 409 once the order is finished. Confirming a second time gets 404.
- Declines from before `to_take_out` left no record, so they aren't listed and bar nothing.
- An item's price, size and unit are fixed when it's ordered, and a substitute's price and size when
  it's recorded. What's missing and isn't replaced is free. A saving on one substitute doesn't raise
  another's charge.
- An order shows its products' current names, even once it's finished.
- A substitute's charge is capped by the ordered price, even if the original's price is cut later.
- A shopper's restrictions as they are now apply to all of their open orders. Pickers aren't shown
  them. Any picker may work on any order.
- What the shopper ordered themselves is never checked, for ingredients, dates, days left or being for
  sale, once the order is placed.
- A finish that's already running starts again after a change to a substitute's product or periods, to
  the shopper's restrictions, or to which ingredients are ruled out for them. It doesn't for a change
  of day, which is read as the last check begins.
- Nothing is screened once an order is finished, so asking for its offers gets 409.
- A picker can guess what a shopper avoids from what's offered, while the order is open. Ids are
  counted up, so a shopper can tell how many orders and items others have had.
- An account is closed by making it a new token, and throwing that away. Accounts can't be listed.
  Changing ADMIN_TOKEN ends no other token, even one that was made for the admin's own account.
- There's no rate limit, so a caller can keep the database busy, and store any number of idempotency
  keys for a day.
- A category can be of any size, but a request has 30 s. Offers took 2 s for 1,000 products that each
  had 100 periods of 40 ingredients, and 11 s for 500 with the largest recipes allowed. A few times
  that would time out, as would finishing an order with that many different ones.
- Several pickers who ask for offers in a heavy category at once may get 500, which is worth a retry.
  With 300 products that each had 100 periods of 40 ingredients, 8 at once were fine, and 3 of 12 failed.
- A retry of a finish with the same `Idempotency-Key` gets 409 `already_done` if the bill is over 1 MiB.
  The order is finished, and `GET /orders/:id` shows its bill.
- Nothing finds the finished orders that a recall or a correction affects, and they show no sign of one.
- `/healthz` says ok even while the database is out of reach, when other routes get 503.
- Limits: 64 KiB in a request, 500 names in a list, 100 periods for a product, 100 years of shelf
  life, $1,000,000 for a package, 100 open orders for a shopper, and in an order 500 items of up to
  1,000 packages each, and 2,000 substitutions.

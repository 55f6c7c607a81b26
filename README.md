# Substitutes With Changing Recipes

A grocery substitution service, on HTTP and Postgres. Before it offers a replacement for a missing
item, it checks every recipe version that might still be on the shelf. Where versions differ, it
tells the picker which printed expiration dates meet the shopper's restrictions.

## Running it
Postgres 14 or later has to be installed. This builds the server, and runs it at
http://127.0.0.1:8080 on a development database:

    export ADMIN_TOKEN=$(openssl rand -hex 16) STORE_TIME_ZONE=America/Chicago
    stet build
    kit/bin/with-database tmp/main &

For a database of your own, set DATABASE_URL. HOST and PORT say where to listen, and HOSTS which
names to answer to. Any number of copies can share a database. Stop any that are from before
`to_take_out` when you upgrade: they'd skip the newer checks, and can't be started again afterward.

## An example
In the same shell, with an empty database. Granola B dropped whey ten days ago, and Ann avoids milk.

    api() { curl -s -X "$2" "127.0.0.1:8080$3" -H "Authorization: Bearer $1" \
      -H 'Content-Type: application/json' -d "${4:-}"; echo; }
    account() {
      id=$(api $ADMIN_TOKEN POST /accounts "{\"name\":\"$1\",\"role\":\"$2\"}" | tr -dc 0-9)
      api $ADMIN_TOKEN POST /accounts/$id/token | cut -d'"' -f4
    }
    cat=$(account Cat catalog) ann=$(account Ann shopper) pat=$(account Pat picker)

    api $cat POST /ingredients '{"name":"oats","contains":[]}'
    api $cat POST /ingredients '{"name":"milk","contains":[]}'
    api $cat POST /ingredients '{"name":"whey","contains":["milk"]}'
    kind='"category":"granola","size":500,"unit":"g","longest_shelf_life_days":30'
    api $cat POST /products '{"name":"Granola A","price_cents":400,'$kind'}'
    api $cat POST /products '{"name":"Granola B","price_cents":450,'$kind'}'
    api $cat POST /products/2/periods '{"made_from":"2020-01-01","shelf_life_days":30,
      "made_through":"'$(date -I -d '-11 days')'","ingredients":["oats","whey"]}'
    api $cat POST /products/2/periods '{"made_from":"'$(date -I -d '-10 days')'",
      "shelf_life_days":30,"ingredients":["oats"]}'

    api $ann PUT /restrictions '{"avoids":["milk"]}'
    api $ann POST /orders '{"items":[{"product_id":1,"quantity":1}]}'

    api $pat PUT /items/1/missing '{"quantity":1}'
    api $pat GET /items/1/offers
    api $pat POST /items/1/substitutions '{"product_id":2,"quantity":1,
      "printed_date":"'$(date -I -d '+25 days')'"}'
    api $pat POST /orders/1/finish

On January 6, 2027, the offer is this, and Ann pays 400 cents:

    {"product_id":2,"name":"Granola B","size":500,"unit":"g","price_cents":450,"charge_cents":400,
     "quantity":1,"needs_date_check":true,"safe_dates":[{"from":"2027-01-26","through":"2027-02-05"}]}

## Routes
Callers send a bearer token. Every date range includes both ends, and a price is for one package.
Fields with a `?` may be left out. The lists of ingredients, products and orders come in pages: pass
a reply's `next` as `after`. A write that's repeated with the same `Idempotency-Key` is done once.

| Who | Route | Body, or what it does |
|-|-|-|
| admin | `POST /accounts` | `name`, and a `role`: shopper, picker, catalog or admin |
| admin | `POST /accounts/:id/token` | Makes a token, and ends the last one. It ignores `Idempotency-Key` |
| catalog | `POST /ingredients` | `name`, and the ingredients that it `contains` |
| catalog | `PUT /ingredients/:id` | `contains`. To drop a name, see "Changing a recipe" |
| catalog | `POST /products`, `PATCH /products/:id` | `name`, `category`, `size`, `unit` (g, ml or count), `price_cents`, `longest_shelf_life_days`, `is_for_sale?`, `first_made_on?`, `last_made_on?` |
| catalog | `POST /products/:id/periods`, `PATCH /periods/:id` | `made_from`, `made_through?` (null while it's still made), `shelf_life_days`, `ingredients?` (null if unknown) |
| catalog | `DELETE /periods/:id` | Removes a period. See "Changing a recipe" |
| any role | `GET /ingredients?search=`, `/products?category=`, `/products/:id`, `/products/:id/periods` | Reads the catalog |
| any role | `GET /products/:id/versions` | The versions that could be on sale today, with their printed dates |
| shopper | `GET /restrictions`, `PUT /restrictions` | `avoids`, a list of ingredients |
| shopper | `POST /orders` | `items`, each with a `product_id` and a `quantity`, and `min_days_left?` |
| shopper, picker | `GET /orders?status=`, `GET /orders/:id` | Orders, which are open or finished, and each one's bill |
| picker | `PUT /items/:id/missing` | The `quantity` that's missing |
| picker | `GET /items/:id/offers` | How `short` the item is, and suitable replacements, best first |
| picker | `POST /items/:id/substitutions` | `product_id`, `quantity`, `printed_date?` |
| shopper, picker | `DELETE /substitutions/:id` | Declines or undoes one, or confirms that a declined one is out |
| picker | `POST /orders/:id/finish` | Checks the substitutes once more, and fixes the bill |

NOTES.md has the finer rules and the limits.

## Names
A new ingredient or category may hold only letters and their marks, in any script, digits, ASCII
punctuation and single plain spaces. Anything else gets 400. Names that are already stored still work.

**Some twins aren't caught,** and a product with one passes for a shopper who avoids the other. Those are
look-alike letters, such as a Cyrillic і in "milk", second spellings, such as "soy" and "soya", and twins
of names that were stored before this rule, such as `baker's yeast` beside `baker’s yeast`. Staff can join
two ingredients by having each contain the other.

## Changing a recipe
The service can't tell a correction from a new recipe. So an edit that drops a name from a period's
`ingredients`, or from what an ingredient `contains`, gets 409 `rewrites_history` and changes nothing.
Adding names needs no flag, and nor does changing `ingredients` to or from null.
Removing a period gets the same refusal, unless it ended more than its product's longest shelf life
before the store's day. A removed period's days become unrecorded, unless another covers them.

**If the recipe has changed,** end its period and begin another, so that the old packages still count.
If it's an ingredient that has changed, add a new one for the new period. Say that chocolate chips,
ingredient 7, lose their milk, and that period 5 of product 3 has them:

    api $cat POST /ingredients '{"name":"dark chips","contains":["cocoa"]}'
    api $cat PATCH /periods/5 '{"made_through":"2027-01-06"}'
    api $cat POST /products/3/periods '{"made_from":"2027-01-07","shelf_life_days":30,
      "ingredients":["oats","dark chips"]}'

**If the record was wrong,** and no package ever had that name, send `?correction=true`. That clears the
old packages at once:

    api $cat PUT '/ingredients/7?correction=true' '{"contains":["cocoa"]}'
    api $cat PATCH '/periods/5?correction=true' '{"ingredients":["oats"]}'
    api $cat DELETE '/periods/5?correction=true'

**Flagged edits are taken on trust, and so are all other edits.** Those can clear old packages too, as by
moving a period's dates, shortening a shelf life, or setting `ingredients` to null and then to a
shorter list.

## Replacing by amount
An item's *missing amount* is its size times its missing packages. It's *short* by that less the sizes
of its substitute packages, or by 0. Those may mix products and dates, and they *fit* if either:
- there are no more packages than are missing, or
- there are at most four for each missing one, and the item would be short without the smallest.

A substitution or a lower missing count gets 409 `too_much` if they wouldn't then fit. Any other
refusal comes first.

**The bill.** `charge_cents` is for one package. It's the item's price times the substitute's size,
divided by the item's size and rounded down, or the substitute's own price if that's lower. A size
above the missing amount counts as the missing amount, so charges follow the missing count. If an
item's charges add up to more than its missing packages would have cost, the excess is its
`credit_cents`. Its total is the packages found, plus the charges, less the credit. An order that was
finished before this rule keeps its bill, where each package cost the lower of the two prices.

**Offers.** An offer's `quantity` is the number of packages to take. Of those that fit, it's the one
whose amount is nearest to `short`, and the greater on a tie. It's 0 if the item isn't short, or none
would fit. Offers go by how near that amount is, then the lowest `quantity` times `price_cents`, then
the larger package, then the first in the catalog. Those with a quantity of 0 come last.

## Days left
A package's *days left* are its printed date less the store's day when it's picked. An order may ask
for `min_days_left`, a whole number from 0 to 365. That's 0 if it's left out, and for older orders, and
it never changes. The bill and the offers reply both show it.

**Offers.** `safe_dates` begin no earlier than today plus `min_days_left`, and a product with no date
left isn't offered. Short dates alone are no reason for a date check. But a package that's unsuitable
still is, however short its date, since it may be on the shelf.

**Recording.** A substitution gets 409 `too_soon` if its date has too few days left, or if it has no
date and its product has no date left. That comes after `not_suitable`, `date_needed` and
`date_not_safe`, and before `too_much`. Finishing takes no notice of `min_days_left`.

**Days left aren't guaranteed for a package whose date wasn't read.** It's accepted if any package of
its product could have them, so pickers should take from the back, or send the date.

## Declining
A substitution that the shopper declines leaves the bill at once, and the item is short again. But its
packages are still in the bag, so the item lists it in `to_take_out`, by id, with its `id`, `product_id`,
`name`, `quantity` and `printed_date`. It stays there until a picker confirms by
`DELETE /substitutions/:id`. Meanwhile it counts toward the order's 2,000 substitutions, and the order
can't be finished.

That product is never offered again for that item, though its other substitutions stay. Recording it
gets 409 `declined`, which comes next after `not_a_replacement`. A picker's own undo lists nothing and
bars nothing.

## Finishing an order
Finishing gets 409 while a substitute has to come out, and changes nothing. If any item has something
in `to_take_out`, the refusal names the lowest such id, and its code is `declined`. Otherwise it names the
failing substitution with the lowest id, and its code is the first of these that applies:

| Code | When |
|-|-|
| `no_longer_suitable` | It no longer passes for the day that it was picked, by the recipes and restrictions as they are now |
| `not_for_sale` | Its product is off sale at the moment of finishing |
| `expired` | Its printed date is before the store's day. If no date was sent, all the safe dates for the day that it was picked are, by the recipes as they're now recorded |

**A package whose date wasn't read can expire unnoticed while its order waits.** It's refused only once
the freshest package that could have been picked has expired, so send the date if an order may wait.

Finishing an order that's already finished gets 200, and checks nothing.

## What's proved, and what isn't
Three gaps apply throughout:
- **The catalog is taken to be right,** and the shelf to hold nothing that's past its date. An expired
  package whose date isn't read can get through, whatever is in it.
- **No SQL is proved.** A proof starts at the rows that were read, and stops at the row that's to be
  saved, or at the reply before it becomes JSON.
- **A refusal's status and code are only tested.**

**Proved of screening,** for any production periods, any ingredients to avoid and any day. A version is
*suitable* if its ingredients are known, and none is one to avoid. Working out that whey is one to
avoid, because it contains milk, is only tested.
- A product passes with no date check only if every version that could be on sale is suitable. A date
  check is asked for only if one isn't.
- The safe dates are exactly those that could be on a suitable package and on no unsuitable one. A
  product passes if it has such a date, and not otherwise.
- A package that's in date is never accepted if its ingredients are unknown, or if no period covers
  the day that it was made. A printed date that's past is never accepted.
- An accepted package is never called expired while it's in date.
- Asking for 0 days left takes away no safe date, changes no date check, and makes nothing too soon.

**Proved of edits,** one at a time. Reading the flag, and accepting a harmless edit, are only tested.
- Unless it's a correction, an edit keeps every name that an ingredient contained, and every name of a
  period whose ingredients are known both before and after it.
- Unless it's a correction, a period is removed only if all that it made would be past its date, even
  with its product's longest shelf life.

**Proved of offers.** The *candidates* are the products with the item's category and unit that are for
sale, aren't missing in the same order, and weren't declined for the item. Finding them is only tested.
- No product that's on record as declined for the item is offered, or recorded.
- Here and below, a product is screened by its own periods, and by what the order's shopper avoids.
  A picker's request reads that list only for an order that's open.
- The picker is offered every candidate that has a safe date with the order's days left, and nothing
  else. Each offer shows its own name, and exactly those dates.
- An offer asks for a date check just when an unsuitable version could be on sale, however few days
  that version has left.
- `short`, and each offer's quantity and charge, follow "Replacing by amount".
- Offers go by how near they come to `short`, and then by what their quantity costs. Those with a
  quantity of 0 are last, by how near one package is to the ordered size, and then by its price.

**Proved of recording a substitute:**
- It's saved only if it passes screening on the store's day. It's saved with that day, the date that
  was sent, and its product's own size and price.
- That date has the order's days left. If none was sent, it's only proved that some package of the
  product could have them.
- Only a suitable package that lacks those days is refused as too soon.
- A substitution or a new missing count is accepted only if the item's substitutes then fit, and is
  refused as too much only if they wouldn't. So an offer's quantity above 0 isn't too much, if nothing
  has changed.
- Taking a substitution out always leaves the rest fitting.

**Proved of finishing:**
- An order is finished only if each substitute is still suitable, for sale and not expired, as
  "Finishing an order" defines those. That goes by what was read during the check. Starting again if
  that changes meanwhile is only tested.
- An order is finished only if no decline was found that's still to be taken out. A shopper can't take
  a substitution off the bill without a decline being recorded. Telling a shopper from a picker is
  only tested.
- The check objects only to a substitute that fails one of those three. It names the first that it
  read, with the first reason that applies. If none fails, and nothing is in `to_take_out`, the order
  goes on to be finished.
- A new route can't skip the checks on recording or finishing, unless src/access.stet gives it a new
  way to write.

**Proved of the bill,** as `GET /orders/:id` shows it:
- Each item is billed for the packages that were found and for its own substitutes, with the charges
  and the credit in "Replacing by amount". That's never more than its quantity times its price.
- The order's total is the sum of its items' totals.
- An item lists just its own substitutes, with their names, sizes, printed dates and charges.
- No gram, milliliter or piece of a substitute costs more than one of what was ordered.
- The exception is an order that was finished before substitutes were charged by amount. There each
  package costs the lower of the two prices, with no credit unless more were taken than were missing.
- The bill and the offers reply show the order's own `min_days_left`.

**Checked as it runs,** by the database:
- An item's substitutes fit.
- An order's `min_days_left` is from 0 to 365 and never changes, and no date is recorded with fewer.
- A substitution is never altered, and nor is an item's product, quantity, size, unit or price.
- A finished order isn't reopened, and its items and substitutions don't change.
- An order isn't finished with a decline that's still to be taken out, and gets none afterward.
- Every order that's finished now is charged by amount, and a finished order never changes to the other
  way of charging.
- Periods agree with their product's dates and longest shelf life, and none is left open on a product
  that has a last day.

**Only tested,** besides what's named above:
- That each SQL statement reads and writes the right rows, and that an order keeps the prices, sizes,
  units and `min_days_left` that it was placed with.
- That the upgrade takes sizes and units from the catalog, gives older orders 0 days left, and leaves
  finished orders' numbers alone.
- That the replies to placing an order, recording a substitute and finishing agree with the bill.
- That offers which tie on amount and cost reach the picker by size, and then in the catalog's order.
- That the store's date is right, and that ranges of dates come in order.
- What `to_take_out` lists, that only a picker clears it, and that it counts toward the limit.
- That a good substitute is accepted, that `too_soon` comes before `too_much`, and that a refused
  finish names the lowest id.
- Who may see and do what, races and retries. That includes a recall, a decline, or a change of
  periods, restrictions or what an ingredient contains that's made while an order is being finished,
  and pickers who add too much between them.
- Which characters a new name may hold, though every one is tried.
- Privacy. Other shoppers get the same replies whatever a shopper avoids or has ordered. So does a
  picker, for two lists that rule out the same packages. But a picker can guess from what's offered.
- The largest requests, which test/largest.py sends to the built server. The largest orders take
  longer, so run slow/largest_order.sh for those by hand.

src/trial.tests also sends random catalogs and orders through the routes and the database. It compares
the offers, refusals and bills with a model that makes every package.

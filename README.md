# Substitutes With Changing Recipes

This is a grocery substitution service, on HTTP and Postgres. When a manufacturer changes a recipe, old
and new packages share the shelf for weeks. So before the service offers a replacement for a missing
item, it checks every recipe version that might still be on sale. Where versions differ, it tells the
picker which printed expiration dates meet the shopper's restrictions. The shopper never pays more than
for what they ordered.

*Catalog staff* record what each product was made from in each production period. *Shoppers* list the
ingredients that they avoid, and place orders. *Pickers* report what's missing, record substitutes and
finish orders. An *admin* adds the accounts.

## Running it
You need Stet and Postgres 14 or later, and the examples use curl and GNU date. This builds the server,
starts it at http://127.0.0.1:8080 on a new, temporary database, and waits until it's up:

```sh
export ADMIN_TOKEN=$(openssl rand -hex 16) STORE_TIME_ZONE=America/Chicago
stet build
DATA=$(mktemp -d) kit/bin/with-database tmp/main &
until curl -s 127.0.0.1:8080/healthz; do sleep 1; done
```

For a database of your own, set DATABASE_URL. HOST and PORT say where to listen, and HOSTS says which
names to answer to. Any number of copies can share a database.

The server upgrades its database as it starts. Stop the older copies when you upgrade, since they would
skip any newer checks, and may refuse to start again afterward.

## Replacing a missing item
Run these in the same shell. First add an account for each job:

```sh
api() { curl -s -X "$2" "127.0.0.1:8080$3" -H "Authorization: Bearer $1" \
  -H 'Content-Type: application/json' -d "${4:-}"; echo; }
day() { TZ=$STORE_TIME_ZONE date -I -d "$1 days"; }
account() {
  id=$(api $ADMIN_TOKEN POST /accounts "{\"name\":\"$1\",\"role\":\"$2\"}" | tr -dc 0-9)
  api $ADMIN_TOKEN POST /accounts/$id/token | cut -d'"' -f4
}
cat=$(account Cat catalog) ann=$(account Ann shopper) pat=$(account Pat picker)
```

Cat records two granolas. Granola B dropped whey, which contains milk, ten days ago:

```sh
api $cat POST /ingredients '{"name":"oats","contains":[]}'
api $cat POST /ingredients '{"name":"milk","contains":[]}'
api $cat POST /ingredients '{"name":"whey","contains":["milk"]}'
kind='"category":"granola","size":500,"unit":"g","longest_shelf_life_days":30'
api $cat POST /products '{"name":"Granola A","price_cents":400,'$kind'}'
api $cat POST /products '{"name":"Granola B","price_cents":450,'$kind'}'
api $cat POST /products/2/periods '{"made_from":"2020-01-01","made_through":"'$(day -11)'",
  "shelf_life_days":30,"ingredients":["oats","whey"]}'
api $cat POST /products/2/periods '{"made_from":"'$(day -10)'",
  "shelf_life_days":30,"ingredients":["oats"]}'
```

Ann avoids milk, and orders Granola A. Pat finds that it's missing, and asks for offers:

```sh
api $ann PUT /restrictions '{"avoids":["milk"]}'
api $ann POST /orders '{"items":[{"product_id":1,"quantity":1}]}'
api $pat PUT /items/1/missing '{"quantity":1}'
api $pat GET /items/1/offers
```

Packages with whey may still be on the shelf, so Pat has to check the date. On January 6, 2027, the
offer is this:

```json
{"product_id":2,"name":"Granola B","size":500,"unit":"g","price_cents":450,"charge_cents":400,
 "quantity":1,"needs_date_check":true,"safe_dates":[{"from":"2027-01-26","through":"2027-02-05"}]}
```

Pat records a package with one of those dates and finishes the order, and Ann pays 400 cents:

```sh
api $pat POST /items/1/substitutions '{"product_id":2,"quantity":1,"printed_date":"'$(day 25)'"}'
api $pat POST /orders/1/finish
```

## Changing a recipe
**If the recipe has changed,** end its period and begin another, so that the old packages still count.
If it's an ingredient that has changed, add a new one for the new period. To go on with the example,
Granola A has chocolate chips, which are ingredient 5, in period 3:

```sh
api $cat POST /ingredients '{"name":"cocoa","contains":[]}'
api $cat POST /ingredients '{"name":"chocolate chips","contains":["cocoa","milk"]}'
api $cat POST /products/1/periods '{"made_from":"2020-01-01",
  "shelf_life_days":30,"ingredients":["oats","chocolate chips"]}'
```

From today, its chips are made without milk:

```sh
api $cat POST /ingredients '{"name":"dark chips","contains":["cocoa"]}'
api $cat PATCH /periods/3 '{"made_through":"'$(day -1)'"}'
api $cat POST /products/1/periods '{"made_from":"'$(day 0)'",
  "shelf_life_days":30,"ingredients":["oats","dark chips"]}'
```

**If the record was wrong,** send `?correction=true`, and the old packages are judged by the new record
at once. The service can't tell a correction from a new recipe. So without the flag, an edit that drops
a name or removes a recent period gets 409 `rewrites_history`, and changes nothing. These say that the
chips never had milk, that period 3 never had chips, and that it was recorded by mistake:

```sh
api $cat PUT '/ingredients/5?correction=true' '{"contains":["cocoa"]}'
api $cat PATCH '/periods/3?correction=true' '{"ingredients":["oats"]}'
api $cat DELETE '/periods/3?correction=true'
```

**Every edit is taken on trust.** One with no flag can clear old packages too, as by moving a period's
dates, shortening a shelf life, or setting `ingredients` to null and then to a shorter list.

**Some twins of a name aren't caught,** and a product with one passes for a shopper who avoids the
other. They may have look-alike letters, such as a Cyrillic і in "milk", or be second spellings, such as
"soy" and "soya". A name that's stored with a character that's now refused has twins too, such as
`baker's yeast` beside `baker’s yeast`. Staff can join two ingredients by having each contain the other.

## Routes
Callers send a bearer token. Every date range includes both ends, and a price is for one package.
Fields with a `?` may be left out. The lists of ingredients, products and orders come in pages: pass
a reply's `next` as `after`. A write that's repeated with the same `Idempotency-Key` is done once.

| Who | Route | Body, or what it does |
|-|-|-|
| anyone, with no token | `GET /healthz` | Says `ok` if the server is up, even while its database is out of reach |
| admin | `POST /accounts` | `name`, and a `role`: shopper, picker, catalog or admin |
| admin | `POST /accounts/:id/token` | Makes a token, and ends the last one. It ignores `Idempotency-Key` |
| catalog | `POST /ingredients` | `name`, and the ingredients that it `contains` |
| catalog | `PUT /ingredients/:id` | `contains` |
| catalog | `POST /products`, `PATCH /products/:id` | `name`, `category`, `size`, `unit` (g, ml or count), `price_cents`, `longest_shelf_life_days`, `is_for_sale?`, `first_made_on?`, `last_made_on?` |
| catalog | `POST /products/:id/periods`, `PATCH /periods/:id` | `made_from`, `made_through?` (null while it's still made), `shelf_life_days`, `ingredients?` (null if unknown) |
| catalog | `DELETE /periods/:id` | Removes a period |
| any role | `GET /ingredients?search=`, `/products?category=`, `/products/:id`, `/products/:id/periods` | Reads the catalog |
| any role | `GET /products/:id/versions` | Lists the versions that could be on sale today, with their printed dates |
| shopper | `GET /restrictions`, `PUT /restrictions` | `avoids`, a list of ingredients |
| shopper | `POST /orders` | `items`, each with a `product_id` and a `quantity`, and `min_days_left?` (0 to 365) |
| shopper, picker | `GET /orders?status=`, `GET /orders/:id` | Lists orders, which are open or finished, or shows one's bill |
| picker | `PUT /items/:id/missing` | The `quantity` that's missing |
| picker | `GET /items/:id/offers` | Says how `short` the item is, and lists suitable replacements, best first |
| picker | `POST /items/:id/substitutions` | `product_id`, `quantity`, `printed_date?` |
| shopper, picker | `DELETE /substitutions/:id` | Declines or undoes one, or confirms that a declined one is out |
| picker | `POST /orders/:id/finish` | Checks the substitutes once more, and fixes the bill |

## How an order is picked
NOTES.md has the finer rules, the refusals' codes and the limits.

**Amounts.** An item's *missing amount* is its size times its missing packages. It's *short* by that
less the sizes of its substitute packages, or by 0. Those may mix products and dates, but have to *fit*:
either there are no more packages than are missing, or there are at most four for each missing one, and
the item would be short without the smallest. An offer's `quantity` is the number of packages that fits
and comes nearest to `short`. It's 0 if the item isn't short, or none would fit.

**The bill.** A substitute package's `charge_cents` is the item's price times the substitute's size,
divided by the item's size and rounded down, or the substitute's own price if that's lower. A size above
the missing amount counts as the missing amount. If an item's charges add up to more than its missing
packages would have cost, the excess is its `credit_cents`. Its total is the packages found, plus the
charges, less the credit.

**Days left.** A package's *days left* are its printed date less the store's day when it's picked. If
an order asks for `min_days_left`, only dates with that many are offered or recorded.

**Declining.** A substitution that the shopper declines leaves the bill at once, and its product is
never offered or recorded for that item again. Its packages are still in the bag, so the item lists it
in `to_take_out` until a picker confirms that they're out.

**Finishing.** An order can't be finished while it has something to take out, or a substitute that's no
longer suitable, is off sale or has expired. The refusal names the substitution that has to come out.

**A package whose date wasn't read may have too few days left, or expire unnoticed.** It's taken to be
the freshest that could have been picked. So pickers should take from the back, and send the date if
the order may wait.

## What's proved, and what's only tested
`stet prove` checks the proofs, and `stet test --scripts` runs the tests. Three gaps apply throughout:
- **The catalog is taken to be right,** and the shelf to hold nothing that's past its date. An expired
  package whose date isn't read can get through, whatever is in it.
- **No SQL is proved.** A proof starts at the rows that were read, and stops at the row that's to be
  saved, or at the reply before it becomes JSON.
- **A refusal's status and code are only tested.**

### Proved
**Screening.** A version is *suitable* if its ingredients are known, and none is one to avoid. Working
out that whey is one to avoid, because it contains milk, is only tested.
- A product needs a date check just when an unsuitable version could be on sale. Its safe dates are
  exactly those that could be on a suitable package and on no unsuitable one.
- A package that's in date is never accepted if its ingredients are unknown, or if no period covers
  the day that it was made. A printed date that's past is never accepted.
- An accepted package is never called expired while it's in date, and asking for 0 days left rules out
  nothing.

**Offers.** The *candidates* are the products with the item's category and unit that are for sale,
aren't missing in the same order, and weren't declined for the item. Finding them is only tested.
- The picker is offered every candidate that has a safe date with the order's days left, and nothing
  else. Each offer shows exactly those dates, its own name, and the right date check, quantity and
  charge. The reply's `short` is right too.
- A product is screened by its own periods, and by what the order's shopper avoids. A picker's request
  reads that list only for an order that's open.
- Offers go by how near they come to `short`, then by cost, and then by size. Those with a quantity of 0
  are last.

**Recording a substitute.**
- It's saved only if it passes screening on the store's day, and isn't on record as declined for the
  item. It's saved with that day, the date that was sent, and its product's own size and price.
- That date has the order's days left. If none was sent, it's only proved that some package of the
  product could have them. Only a suitable package that lacks them is refused as too soon.
- A substitution or a new missing count is accepted only if the item's substitutes then fit, and is
  refused as too much only if they wouldn't. Taking one out always leaves the rest fitting.

**Finishing.** This goes by what was read during the check. Starting again if that changes meanwhile is
only tested.
- An order is finished only if each substitute is still suitable, for sale and not expired, and no
  decline was found that's still to be taken out. If all that holds, it goes on to be finished.
- The check objects to the first failing substitute that it read, with the first reason that applies.
- A shopper can't take a substitution off the bill without a decline being recorded. Telling a shopper
  from a picker is only tested.
- A new route can't skip the checks on recording or finishing, unless src/access.stet gives it a new
  way to write.

**The bill,** as `GET /orders/:id` shows it.
- Each item lists just its own substitutes, and is billed as described above. That's never more than
  its quantity times its price, and the order's total is the sum of its items' totals.
- No gram, milliliter or piece of a substitute costs more than one of what was ordered.
- The exception is an order that was finished before substitutes were charged by amount. There each
  package costs the lower of the two prices, with no credit unless more were taken than were missing.
- The bill and the offers reply show the order's own `min_days_left`.

**Edits,** one at a time. Reading the flag, and accepting a harmless edit, are only tested.
- Unless it's a correction, an edit keeps every name that an ingredient contained, and every name of a
  period whose ingredients are known both before and after it.
- Unless it's a correction, a period is removed only if all that it made would be past its date, even
  with its product's longest shelf life.

### Checked by the database, on every write
- An item's substitutes fit, and no date is recorded with fewer days left than its order asks for.
- A substitution is never altered. Nor is an order's `min_days_left`, or an item's product, quantity,
  size, unit or price.
- An order is finished only if it's charged by amount, and has no decline that's still to be taken out.
- A finished order isn't reopened and gets no declines. Its items, its substitutions and its way of
  charging don't change.
- Periods agree with their product's dates and longest shelf life, and none is left open on a product
  that has a last day.

### Only tested
Besides the jobs that are named above, these are tested but not proved:
- Each SQL statement reads and writes the right rows, an order keeps the prices and sizes that it was
  placed with, and an upgrade leaves finished bills alone.
- The store's date is right, and a good substitute is accepted. Refusals, ranges of dates and offers
  that tie come in the right order, and a refused finish names the lowest id.
- The replies to placing an order, recording a substitute and finishing agree with the bill, and
  `to_take_out` lists what it should.
- Each role can do only its own job. No other shopper can tell what a shopper avoids or has ordered, and
  a picker can't tell apart two lists that rule out the same packages.
- A retry is done once, pickers can't add too much between them, and a finish notices a recall, a
  decline, or a change of recipes or restrictions that's made while it runs.
- A new name holds only the characters that it may. Every character is tried.

The tests in src/scenes/ call the real server, on Postgres. src/trial.tests sends it random catalogs and
orders, and compares its answers with a model that makes every package. test/largest.py sends the
largest requests to the built server, but the largest orders take longer, so run slow/largest_order.sh
for those by hand. test/readme.sh runs the requests on this page.

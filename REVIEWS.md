# Reviews

## 2027-01-07, at 2545401
One small bug was found. Nothing was wrong with dates, charges, ranking or who may see what.

**Tried,** on the running server:
- 360 drawn stores against a separate model that makes every package: overlaps, gaps, unknown recipes,
  circular links, sizes, prices and days left. All the offers, refusals and totals agreed.
- Odd names (quotes, braces, `NULL`, NUL, accents, Greek and Turkish case), dates from year 0 to 9999,
  nulls, repeated and misspelled fields, and paging.
- Strangers and other roles, repeated keys, up to 64 pickers at once, and a substitution or a recall
  that races a finish.
- A restart into the store's next day, and one during 600 keyed writes. None was lost or done twice.
- The largest order, a category of 10,000 products, and one of 1,000 with 100 periods each.
- Not tried: an upgrade from an older build, or two copies on one database.

### Bug: a blank character can still make a twin of an ingredient or a category
It's unlikely to be typed, but could be pasted, and then an allergen passes without warning.

- **Input.** `milk` is on the list, and a shopper avoids it. Staff send `POST /ingredients` with
  `{"name":"milk\u2800","contains":[]}`. U+2800 is the blank Braille pattern, which looks like a space.
  They put that name in a product's only recipe, and an item of the same category goes missing.
- **Right answer.** The name is refused, as it is with U+00A0 or U+FEFF. NOTES.md says that a new name
  is refused if it has an invisible character, or any space but a plain one between its words.
- **What it did.** 201, so the list has two entries that both read "milk". The product was offered with
  no date check, was recorded with 201, and the order finished with 200. The category `granola\u2800`
  and the ingredient `soy` followed by U+1D159, another blank, got 201 too.

### For the owner to decide
These aren't counted as bugs. README.md or NOTES.md names most of them, but each could hurt a user.

1. **A restriction that's added during a finish is missed.** A shopper added milk, got 204, and still saw
   her order open. It then finished with a whey substitute. The window was 0.4 s, with 150 substitutes
   that had long histories. A recall at the same point did stop the finish.
2. **Names that look alike aren't caught.** `mіlk` with a Cyrillic і is a new ingredient, and passes for
   a shopper who avoids milk. So would any second spelling that staff don't link.
3. **The date check ends the day after the last unsuitable package expires.** One that the store hasn't
   pulled can then be picked unread.
4. **A package whose date wasn't read may be short-dated or expired.** With a shelf life of 30 days, one
   was accepted for an order that asked for 30 days left, and finished the next day. Only a package
   made on the day of picking has that many, and an old one could have expired overnight.
5. **No size is too far off.** For 500 g, four packages of 5 g rank above one of 10 kg. And the 10 kg
   one, priced at $60, is offered at the original's $4, with the store bearing the rest.
6. **What a shopper orders herself isn't screened.** She avoided milk, and her order for a whey product
   was placed and finished with no warning.
7. **Any picker can guess what a shopper avoids,** by comparing an open order's offers with the catalog.
8. **A heavy category fails for several pickers at once, long before the 30 s in NOTES.md.** With 300
   products of 100 periods and 40 ingredients, one request for offers took 0.7 s. Of 12 at once, 3 got
   500, "needs more CPU time". Eight at once were fine, and so were 24 with 100 such products. This is
   the server library holding off callers, but the reply doesn't tell a picker to try again.
9. **An admin's token outlives a change of ADMIN_TOKEN.** One that was made for account 1 could still add
   admins afterward, and accounts can't be listed to find them.

Harmless, and far from real use: a keyed retry of a finish got 409 `already_done`, and not 200, when the
bill was over 1 MiB. That took 2,000 substitutions with names of 200 accented letters.

## 2027-01-07, second review, at 1ac3e42
No new bug was found. The code is as it was for the review above, so that one's bug is still open.

**Tried,** on the built server, where that review didn't look:
- Upgrades from the builds at 97e87d1, eaabb7c and 8f549a9, each alone and all three in turn, with drawn
  orders and three copies starting at once. No finished order's numbers changed, and retries from before
  got their first replies. The old builds then refused to start. The products offered and their dates
  changed only from 97e87d1, for products with a `last_made_on`, whose open periods the upgrade ends.
- An upgrade of 200,000 orders with 4 million items, killed partway and started again. It took 73 s,
  and left every database rule on. No request in 60 further orders took over 40 ms.
- Two copies on one database, racing substitutions, shared keys, missing counts, declines, finishes, a
  recall against a price change, and the limits on orders and periods. An ended token failed on the other.
- A busy store on two copies, with a 500-item order finishing among the rest. 30 pickers at two requests
  a second each had no failure. 32 with no pause got 503 on about 1 in 100, which passed on a retry.
- 1,420 database connections cut at random, during 200 orders with keyed retries. Nothing was lost or
  done twice, and the unsuitable product was never offered.
- About 6,500 names with odd case or accents, sent back as shown, composed and decomposed, and paged
  under an ICU collation. Odd PATCH bodies, numbers and time zones. The log had no token.
- A chain of 30,000 ingredients, a category of 30,000 products, and offers for an item that has 2,000
  substitutions. None took 2 s.

### For the owner to decide
These go on from the list above, and aren't counted as bugs. The first two matter most.

10. **Nobody tells the picker that a substitute was declined.** A whey substitute was in the bag when the
    shopper added milk, and finishing got 409. She declined it, and finishing then got 200, with a bill
    that has no trace of it. Unless the picker notices, the package still goes out. A recalled substitute
    went the same way. A declined product is also offered again, and can be recorded and charged for.
11. **What an ingredient contains has no dates.** "chocolate chips" contained milk, so a granola with them
    wasn't offered. Staff emptied `contains`, as they might when the supplier drops milk. At once every
    package, old ones too, passed with no date check, and the order finished. The safe way is a new
    ingredient and a new period, but neither README.md nor NOTES.md says so.
12. **Removing a period can go wrong either way, with no warning.** Where an oats period and a whey one
    overlapped, removing the whey one, still in production, made the product pass with no date check.
    And removing one whose last package expired 71 days ago, as `too_many_periods` advises, stopped all
    offers of a product whose longest shelf life is 365 days, since those days became unrecorded.
13. **Twins from an older build survive the upgrade.** `milk` followed by U+200B, stored by 97e87d1, passed
    for a shopper who avoids milk. Nothing points such names out. And for item 2, a likelier twin than
    the Cyrillic one is a phone's curly apostrophe: `cow's milk` and `cow’s milk` both got 201.
14. **An old copy that's left running still serves,** as README.md warns. For an order that asked for 10
    days left, 8f549a9 offered a product that keeps 3, and recorded it with no date. The new build
    finished that order. The database did refuse a short date that was sent.
15. **A recall stops only substitutes.** An order finished with 200 after the product that the shopper
    ordered was taken off sale. And once an order is finished, correcting its substitute's recipe to
    have whey shows nothing on it, and no route finds the orders that had that product.
16. **`/healthz` says ok while the database is out of reach,** and `GET /orders` gets 503.

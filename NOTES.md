# Notes

## Open questions about the spec
- **What was made on a day that no recorded period covers?** The spec doesn't say. We take it to be
  an unknown recipe, which never passes, and which could carry any expiration date up to the
  product's longest shelf life.
- **When is an ingredient one that the shopper avoids?** Comparing free text would let "whey" past
  someone who avoids milk, and a misspelling would protect nobody. So catalog staff keep one list of
  ingredients, and say what each contains. A name that isn't on it is refused, even from a shopper.
- **Does "unknown ingredients never pass" hold for a shopper who avoids nothing?** We take "never"
  at its word.
- **Can two small packages replace a large one?** We say no: one package replaces one package.

## Rules that must always hold
1. I'm offered a substitute with no date check only if every version that could be on sale is free
   of all that I avoid.
2. A printed date that the picker is told to look for can't be on a package that has something I
   avoid, even where two versions share that date.
3. A package whose ingredients are unknown never passes, and nor does one that's out of date.
4. I never pay a cent more than I would have for what I ordered.
5. A suitable replacement isn't kept from me, and the nearest in size comes first, then the cheapest.
6. No other shopper sees or changes my order or what I avoid, and only catalog staff change recipes.

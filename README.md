# Substitutes With Changing Recipes

A grocery substitution service, on HTTP and Postgres. Before it offers a replacement for a missing
item, it checks every recipe version that might still be on the shelf.

# Household Move Inventory

An HTTP service on Postgres that checks off a military family's belongings across several shipments and years of storage.

# From the keeper's ledger.
1 level.2 3.50
2 level.2 missing
2 flow 112.5

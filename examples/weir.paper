# From the keeper's ledger: a reading's number, and its level in metres.
1 3.25
2 3.31
3 missing

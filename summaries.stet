// Keeps grouped totals, lows and highs current from a log of row changes.

pub module

# summaries
A store that keeps grouped totals, lows and highs current from a log of row changes, with each
summary recovering from its own saved position.

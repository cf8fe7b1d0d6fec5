# skewjoin
Plans how two keyed collections are divided among workers for a join, so that every matching pair meets once and no worker is swamped by a common key.

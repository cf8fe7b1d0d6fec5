// Plans how two keyed collections are divided among workers for a join.

pub module

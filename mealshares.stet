// Works out who owes what on a shared food order.

pub module

import ./src/money

pub type Cents = money.Cents

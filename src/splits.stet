// An amount that's divided between a diner's card and their employer, and its arithmetic. No cent
// passes from one payer to the other.

import ./money { Cents }

// An amount, by who pays it or gets it back.
pub data Split { personal: Cents, employer: Cents }

pub type Payer = employer | card

pub const no_money = Split { personal: 0, employer: 0 }

pub spec fn Split.total(self) -> Int { @personal + @employer }

pub fn Split.all_to(payer: Payer, amount: Cents) -> Split {
  match payer {
    :employer => Split { personal: 0, employer: amount }
    :card => Split { personal: amount, employer: 0 }
  }
}

pub fn Split.part_of(self, payer: Payer) -> Cents {
  match payer {
    :employer => @employer
    :card => @personal
  }
}

pub fn Split.plus(self, other: Split) -> Split {
  Split { personal: @personal + other.personal, employer: @employer + other.employer }
}

pub fn Split.minus(self, other: Split) -> Split {
  Split { personal: @personal - other.personal, employer: @employer - other.employer }
}

// How far each payer's amount is over its mark.
pub fn Split.beyond(self, mark: Split) -> Split {
  Split { personal: max(@personal - mark.personal, 0), employer: max(@employer - mark.employer, 0) }
}

// Adds up one column of some rows.
pub fn total_of<Row>(rows: [Row], column: pure fn(Row) -> Split) -> Split {
  Split {
    personal: rows.sum(row => column(row).personal),
    employer: rows.sum(row => column(row).employer),
  }
}

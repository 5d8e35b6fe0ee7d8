// What came, set beside what was ordered.

import json { Json }

import ./money { Cents }
import ./order { Category, Count, Dish, DishCategory, Id, are_distinct, check_known, positions }
import ./refusal { Refusal }

pub type Arrived = Int where it >= 0

// How many of a dish came as ordered, and what came in place of others. The rest are missing.
pub data Delivered { dish: Id, quantity: Arrived, substitutes: List<Substitute> = [] }

pub data Substitute { name: Text, category: DishCategory, unit_price: Cents, quantity: Count }

// What became of a dish.
pub data Outcome {
  id: Id,
  unit_price: Cents,
  quantity: Count,
  arrived: Arrived,
  substitutes: List<Substitute> = [],
} where fits(arrived, substitutes, quantity)

// An outcome is written on each sharer's line, and the caller already has the substitutes.
pub Outcome is Json { skip substitutes }

fn fits(arrived: Arrived, substitutes: [Substitute], quantity: Count) -> Bool {
  claim result == (arrived + substitutes.sum(substitute => substitute.quantity) <= quantity)

  substitutes.sum(substitute => i128(substitute.quantity)) <= quantity - arrived
}

pub fn Outcome.in_full(dish: Dish) -> Outcome {
  claim result.is_complete()

  Outcome {
    id: dish.id,
    unit_price: dish.unit_price,
    quantity: dish.quantity,
    arrived: dish.quantity,
    substitutes: [],
  }
}

pub spec fn Outcome.is_complete(self) -> Bool { @arrived == @quantity }

// How many things came, as ordered or not. Claims use this, and never the code's own test.
pub spec fn Outcome.units(self) -> Int {
  @arrived + @substitutes.sum(substitute => substitute.quantity)
}

pub fn Outcome.is_missing(self) -> Bool {
  claim result == (@units() == 0)

  @arrived == 0 and @substitutes.is_empty()
}

// What the things that came are worth, leaving out substitutes that are in none of the categories.
pub spec fn Outcome.worth_within(self, categories: [Category]) -> Int {
  @unit_price * @arrived + @substitutes.sum(substitute => {
    if categories.has(substitute.category) { @worth_of(substitute) } else { 0 }
  })
}

pub spec fn Outcome.worth(self) -> Int {
  @unit_price * @arrived + @substitutes.sum(substitute => @worth_of(substitute))
}

spec fn Outcome.worth_of(self, substitute: Substitute) -> Int {
  min(substitute.unit_price, @unit_price) * substitute.quantity
}

// The price of what came.
pub fn Outcome.price(self) -> Cents {
  claim result == @worth()
  claim result <= @unit_price * @quantity
  claim if @is_complete() { result == @unit_price * @quantity }

  var price = @unit_price * @arrived
  for at, substitute in @substitutes {
    invariant price <= @unit_price * (@arrived + @substitutes[..at].sum(done => done.quantity))

    price += @price_of(substitute)
  }

  price
}

// The same, without the substitutes that are in none of these categories.
pub fn Outcome.price_within(self, categories: [Category]) -> Cents {
  claim result == @worth_within(categories) and result <= @worth()

  @unit_price * @arrived + @substitutes.sum(substitute => {
    if categories.has(substitute.category) { @price_of(substitute) } else { 0 }
  })
}

// A substitute never costs more than what it replaced, since nobody agreed to pay more.
fn Outcome.price_of(self, substitute: Substitute) -> Cents {
  min(substitute.unit_price, @unit_price) * substitute.quantity
}

pub spec fn are_outcomes_of(outcomes: [Outcome], dishes: [Dish]) -> Bool {
  outcomes.size == dishes.size and every i, dish in dishes {
    outcomes[i].id == dish.id
      and outcomes[i].unit_price == dish.unit_price
      and outcomes[i].quantity == dish.quantity
  }
}

// There's a report on this dish, and the outcome says just what it does.
pub spec fn Outcome.is_as_reported(self, delivered: [Delivered]) -> Bool {
  delivered.any(report => report.dish == @id) and every report in delivered {
    if report.dish == @id {
      @arrived == report.quantity and @substitutes == report.substitutes
    }
  }
}

// There's one report on each dish and on nothing else, and no more came than was ordered.
pub spec fn are_reports_on(delivered: [Delivered], dishes: [Dish]) -> Bool {
  are_distinct(delivered.map(report => report.dish))
    and (every report in delivered { dishes.any(dish => dish.id == report.dish) })
    and every dish in dishes {
      delivered.any(report => {
        report.dish == dish.id
          and report.quantity + report.substitutes.sum(substitute => substitute.quantity)
            <= dish.quantity
      })
    }
}

// Every dish has to be reported. To guess that a silent one came would keep someone's money, and
// to guess that it didn't would give away a meal.
pub fn outcomes_of(dishes: [Dish], delivered: [Delivered]) -> List<Outcome> {
  claim succeeds
    == (are_distinct(dishes.map(dish => dish.id)) and are_reports_on(delivered, dishes))
  claim if succeeds { are_outcomes_of(result, dishes) }
  claim if succeeds {
    every outcome in result { outcome.is_as_reported(delivered) }
  }

  reported = delivered.map(report => report.dish)
  check_known(reported, positions(dishes.map(dish => dish.id), :repeated_dish), :unknown_dish)
  reports = positions(reported, :repeated_dish)

  var outcomes = List<Outcome>()
  for dish in dishes {
    found = reports.get(dish.id) else fail Refusal { reason: :unreported_dish, subject: dish.id }
    report = delivered[found]
    if not fits(report.quantity, report.substitutes, dish.quantity) {
      fail Refusal { reason: :too_many_delivered, subject: dish.id }
    }

    outcomes.push(Outcome {
      ..Outcome.in_full(dish),
      arrived: report.quantity,
      substitutes: report.substitutes,
    })
  }

  outcomes
}

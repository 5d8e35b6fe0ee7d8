// Generated parties who order alike, with vouchers that may leave only a few cents.

import /src/order { Adjustment, Diner, Dish, FlatFee, Order }
import /src/samples { cards_charged, dish, ids }

import ./model { full_prices, net_prices, only_on }

type Heads = Int where 2 <= it <= 12
type Price = Int where 1 <= it <= 3000
type Percent = Int where 0 <= it <= 100
type FewCents = Int where 0 <= it <= 40
type CourseNumber = Int where 0 <= it <= 2

// Everyone has one of their own, or an equal share of the same one.
data Course { price: Price, is_shared: Bool }

// A discount or a tax is on everyone's dishes of one course, or else on the whole order.
data Voucher { course: CourseNumber?, leaves: Leftover }
type Leftover = cents(FewCents) | percent(Percent)

// A tax or a tip is a percent of the full prices.
data Tax { course: CourseNumber?, percent: Percent }

// A party who all order alike, and perhaps a guest who has something else.
data Party {
  heads: Heads,
  courses: List<Course>,
  guests_dish: Price?,
  vouchers: List<Voucher>,
  taxes: List<Tax>,
  tips: List<Percent>,
} where 1 <= courses.size <= 3, 1 <= vouchers.size <= 3, taxes.size <= 2, tips.size <= 2

fn Party.dishes_of(self, course: Int) -> List<Dish> {
  Course { price, is_shared } = @courses[course % @courses.size]
  name = "course {course % @courses.size}"
  if is_shared { return [dish("shared {name}", price, ids(@heads))] }
  ids(@heads).map(id => dish("{id}'s {name}", price, [id]))
}

fn Party.adjustment(self, course: CourseNumber?) -> Adjustment {
  number = course else return Adjustment { name: "whole order", amount: 0 }
  Adjustment { name: "one course", amount: 0, dishes: @dishes_of(number).map(dish => dish.id) }
}

fn Party.order(self) -> Order {
  var order = Order { diners: ids(@heads + 1).map(id => Diner { id }) }
  for course in 0..@courses.size { order.dishes.append(@dishes_of(course)) }
  if @guests_dish is some(price) {
    order.dishes.push(dish("guest's", price, [order.diners[@heads].id]))
  }

  for voucher in @vouchers.sorted_by(each => each.course is none) {
    discount = @adjustment(voucher.course)
    left = only_on(discount, order.dishes, net_prices(order.dishes, order.discounts)).sum()
    kept = match voucher.leaves {
      :cents(cents) => min(cents, left)
      :percent(percent) => left * percent / 100
    }

    order.discounts.push(Adjustment { ..discount, amount: left - kept })
  }

  prices = full_prices(order.dishes)
  for tax in @taxes {
    fee = @adjustment(tax.course)
    amount = only_on(fee, order.dishes, prices).sum() * tax.percent / 100
    order.dish_fees.push(Adjustment { ..fee, amount })
  }

  order.flat_fees = @tips.map(percent => FlatFee {
    name: "tip",
    category: :tip,
    amount: prices.sum() * percent / 100,
    by_price: true,
  })

  order
}

test "those who order alike pay alike, however little the discounts leave" (party: Party) {
  // Like dishes differ by a cent for the discounts together, and by one for each tax. A tip passes
  // that difference on, without enlarging it, and adds its own odd cent.
  on_dishes = party.courses.size * (1 + party.taxes.size)
  allowed = on_dishes + party.tips.size * (on_dishes + 1)
  totals = cards_charged(party.order())[..party.heads].sorted()
  expect totals[party.heads - 1] - totals[0] <= allowed
}

package mealshares

import "testing"

// Ann's $10 for food pays for the bowl, and she pays for the wine.
func bowlAndWine() Order {
	return Order{
		Diners: []Diner{{ID: "ann", Allowance: Allowance{Limit: 1000, Covers: []Category{Food}}}},
		Dishes: []Dish{
			{ID: "bowl", Category: Food, UnitPrice: 1000, Quantity: 1, Shares: For("ann")},
			{ID: "wine", Category: Alcohol, UnitPrice: 1000, Quantity: 1, Shares: For("ann")},
		},
	}
}

// This stands for a seal that a caller has stored, so it must never need to change.
const storedSeal = "edfaa8696b7bb78b1e6d8a888d978d8a3f137e7173060157f8fd9364bbfb0c66"

func settleWithoutTheBowl(order Order, seal string) (Settlement, error) {
	return Settle(order,
		[]Delivered{{Dish: "bowl", Quantity: 0}, {Dish: "wine", Quantity: 1}},
		[]Charge{{Diner: "ann", Charged: Split{1000, 1000}, Seal: seal}})
}

func TestAStoredSealSettlesTheSameOrder(t *testing.T) {
	order := bowlAndWine()
	order.Discounts = []Adjustment{} // An empty list is the same as none.
	settlement, err := settleWithoutTheBowl(order, storedSeal)
	must(t, err)
	expect(t, settlement.Refunds[0].Amount, Split{Employer: 1000})
	expect(t, settlement.Receipts[0].Seal, storedSeal)
}

func TestAChangedOrderIsRefusedOnlyIfThereIsASeal(t *testing.T) {
	order := bowlAndWine()
	order.Diners[0].Allowance.Covers = []Category{Food, Alcohol}
	_, err := settleWithoutTheBowl(order, storedSeal)
	expectRefusal(t, err, "order_changed", "ann")

	settlement, err := settleWithoutTheBowl(order, "")
	must(t, err)
	expect(t, settlement.Refunds[0].Amount, Split{Personal: 500, Employer: 500})
}

func TestADamagedSealIsAWrongOne(t *testing.T) {
	for _, seal := range []string{"x", "\x00", "\xff", storedSeal + " "} {
		_, err := settleWithoutTheBowl(bowlAndWine(), seal)
		expectRefusal(t, err, "order_changed", "ann")
	}
}

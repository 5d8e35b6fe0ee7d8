package mealshares

import (
	"math"
	"sync"
	"testing"
)

// An order that has each kind of part.
func lunch() Order {
	return Order{
		Diners: []Diner{
			{ID: "ann", Allowance: Allowance{Limit: 900, Covers: []Category{Food, Delivery}}},
			{ID: "bø"},
		},
		Dishes: []Dish{
			{ID: "pizza", Name: "Pizza", Category: Food, UnitPrice: 1000, Quantity: 3,
				Shares: []Share{{"ann", 1}, {"bø", 2}}},
			{ID: "beer", Name: "Beer", Category: Alcohol, UnitPrice: 600, Quantity: 1, Shares: For("ann")},
		},
		Discounts: []Adjustment{{Name: "Pizza day", Amount: 600, Dishes: []ID{"pizza"}}},
		DishFees:  []Adjustment{{Name: "Tax", Amount: 300}},
		FlatFees:  []FlatFee{{Name: "Delivery", Category: Delivery, Amount: 640}},
	}
}

func TestCheckout(t *testing.T) {
	statement, err := Checkout(lunch())
	must(t, err)
	expect(t, statement.Bill, Bill{Price: 3600, Discount: 600, Fees: 940, Total: 3940})
	expect(t, statement.Receipts[0].Charged, Split{Personal: 960, Employer: 900})
	expect(t, statement.Receipts[1].Charged, Split{Personal: 2080})
}

func TestATipByPriceIsNotPaidByAnEmployerThatCoversOnlyFood(t *testing.T) {
	statement, err := Checkout(Order{
		Diners: []Diner{{ID: "ann", Allowance: Allowance{Limit: 5000, Covers: []Category{Food}}}, {ID: "bo"}},
		Dishes: []Dish{
			{ID: "steak", Category: Food, UnitPrice: 3000, Quantity: 1, Shares: For("ann")},
			{ID: "soup", Category: Food, UnitPrice: 1000, Quantity: 1, Shares: For("bo")},
		},
		FlatFees: []FlatFee{{Name: "Tip", Category: Tip, Amount: 800, ByPrice: true}},
	})
	must(t, err)
	expect(t, statement.Receipts[0].Charged, Split{Personal: 600, Employer: 3000})
	expect(t, statement.Receipts[1].Charged, Split{Personal: 1200})
}

func TestSettle(t *testing.T) {
	cake := []Substitute{{Name: "Cake", Category: Dessert, UnitPrice: 500, Quantity: 1}}
	settlement, err := Settle(lunch(),
		[]Delivered{{Dish: "beer", Quantity: 1}, {Dish: "pizza", Quantity: 1, Substitutes: cake}},
		[]Charge{
			{Diner: "ann", Charged: Split{960, 900}, Refunded: Split{Personal: 200}},
			{Diner: "bø", Charged: Split{Personal: 2080}},
		})
	must(t, err)
	expect(t, settlement.Receipts[0].Lines[0], Line{
		Item{
			Name:      "Pizza",
			Category:  Food,
			Dish:      &Outcome{ID: "pizza", UnitPrice: 1000, Quantity: 3, Arrived: 1, Substitutes: cake},
			Ordered:   Cost{Price: 1000, Discount: 200, Fees: 80, Total: 880},
			Delivered: Cost{Price: 500, Discount: 100, Fees: 40, Total: 440},
		},
		// Without the cake, Ann's share would be 293, and her employer pays three quarters of that.
		Amounts{Charged: Split{220, 660}, Owed: Split{110, 219}, Credit: Split{110, 441}, Waived: 111},
	})
	expect(t, settlement.Receipts[0].Lines[2].Dish, nil)
	expect(t, settlement.Bill, Bill{Price: 2100, Discount: 300, Fees: 820, Waived: 111, Total: 2509})
	expect(t, settlement.Refunds, []Refund{
		{Diner: "ann", Amount: Split{Employer: 441}, Excess: Split{Personal: 90}},
		{Diner: "bø", Amount: Split{Personal: 880}},
	})
}

func TestRefusals(t *testing.T) {
	for _, c := range []struct {
		spoil           func(*Order)
		reason, subject string
	}{
		{func(o *Order) { *o = Order{} }, "no_dishes", ""},
		{func(o *Order) { o.Dishes[1].Shares = nil }, "unshared_dish", "beer"},
		{func(o *Order) { o.Dishes[1].Category = "" }, "invalid_value", "order.dishes[1].category"},
		{func(o *Order) { o.Discounts[0].Amount = -1 }, "invalid_value", "order.discounts[0].amount"},
		{func(o *Order) { o.Diners[0].ID = "\xff" }, "invalid_value", "\xff"},
		{func(o *Order) { o.Dishes[0].UnitPrice = math.MaxInt64 }, "too_large", ""},
	} {
		order := lunch()
		c.spoil(&order)
		_, err := Checkout(order)
		expectRefusal(t, err, c.reason, c.subject)
	}

	_, err := Settle(lunch(), nil, nil)
	expectRefusal(t, err, "unreported_dish", "pizza")
}

func TestEveryCategoryIsKnownToTheLibrary(t *testing.T) {
	order := lunch()
	order.Diners[0].Allowance.Covers = []Category{Food, Drink, Dessert, Alcohol, Other, Delivery, Service, Tip}
	_, err := Checkout(order)
	expect(t, err, nil)
}

func TestConcurrentCallsKeepEveryDigitOfTheirOwnAnswers(t *testing.T) {
	var callers sync.WaitGroup
	for caller := range Cents(16) {
		callers.Add(1)
		go func() {
			defer callers.Done()
			for round := range Cents(200) {
				price := math.MaxInt64 - caller*1000 - round
				statement, err := Checkout(Order{
					Diners: []Diner{{ID: "ann"}},
					Dishes: []Dish{{ID: "gold", Category: Other, UnitPrice: price, Quantity: 1, Shares: For("ann")}},
				})
				expect(t, err, nil)
				expect(t, statement.Bill.Total, price)
			}
		}()
	}
	callers.Wait()
}

package mealshares

import "testing"

// A service may keep Settle in a variable, so even an optional parameter would break its build.
var _ func(Order, []Delivered, []Charge) (Settlement, error) = Settle

func bowlAndPizza() Order {
	return Order{
		Diners: []Diner{{ID: "ann", Allowance: Allowance{Limit: 1500, Covers: []Category{Food}}}, {ID: "bo"}},
		Dishes: []Dish{
			{ID: "bowl", Category: Food, UnitPrice: 1200, Quantity: 1, Shares: For("ann")},
			{ID: "pizza", Category: Food, UnitPrice: 1600, Quantity: 1, Shares: For("ann", "bo")},
		},
		FlatFees: []FlatFee{{Category: Delivery, Amount: 400}, {Category: Tip, Amount: 600}},
	}
}

func TestConcessionsAreRefundedAndAreExcessIfLeftOutLater(t *testing.T) {
	order := bowlAndPizza()
	charges, _ := chargesFor(t, order)
	settlement, err := SettleWithConcessions(order, inFull(order), charges, []Concession{
		{ID: "cold", Amount: 800, Dishes: []ID{"pizza"}},
		{ID: "late", Amount: 1000, Fees: []Category{Delivery}, Diners: []ID{"bo"}},
	})
	must(t, err)
	expect(t, settlement.Grants, []Grant{{ID: "cold", Given: 800}, {ID: "late", Given: 200, Unused: 800}})
	expect(t, settlement.Bill, Bill{Price: 2800, Fees: 1000, Conceded: 1000, Total: 2800})
	expect(t, settlement.Receipts[0].Lines[1].Amounts,
		Amounts{Charged: Split{200, 600}, Owed: Split{100, 300}, Credit: Split{100, 300}, Conceded: Split{100, 300}})
	expect(t, settlement.Receipts[1].Amounts,
		Amounts{Charged: Split{1300, 0}, Owed: Split{700, 0}, Credit: Split{600, 0}, Conceded: Split{600, 0}})
	expect(t, record(t, settlement.Refunds, charges), 1000)

	settlement, err = Settle(order, inFull(order), charges)
	must(t, err)
	expect(t, settlement.Grants, []Grant{})
	expect(t, settlement.Refunds, []Refund{{Diner: "ann", Excess: Split{100, 300}}, {Diner: "bo", Excess: Split{600, 0}}})
}

func TestAPercentIsOfWhatEarlierConcessionsLeft(t *testing.T) {
	order := bowlAndPizza()
	charges, _ := chargesFor(t, order)
	settlement, err := SettleWithConcessions(order, inFull(order), charges, []Concession{
		{ID: "cold", Amount: 400, Dishes: []ID{"pizza"}},
		{ID: "burnt", Percent: 50, Dishes: []ID{"pizza"}},
		{ID: "slow", Percent: 50, Fees: []Category{Service}},
	})
	must(t, err)
	expect(t, settlement.Grants, []Grant{{ID: "cold", Given: 400}, {ID: "burnt", Given: 600}, {ID: "slow"}})
	expect(t, settlement.Bill, Bill{Price: 2800, Fees: 1000, Conceded: 1000, Total: 2800})
	expect(t, settlement.Refunds, []Refund{{Diner: "ann", Amount: Split{125, 375}}, {Diner: "bo", Amount: Split{500, 0}}})
}

func TestConcessionRefusals(t *testing.T) {
	order := bowlAndPizza()
	charges, _ := chargesFor(t, order)
	for _, c := range []struct {
		second          Concession
		reason, subject string
	}{
		{Concession{ID: "late"}, "repeated_concession", "late"},
		{Concession{ID: "cold", Dishes: []ID{"soup"}}, "unknown_dish", "soup"},
		{Concession{ID: "cold", Diners: []ID{"cy"}}, "unknown_diner", "cy"},
		{Concession{ID: "cold", Amount: -1}, "invalid_value", "concessions[1].amount"},
		{Concession{ID: "cold", Percent: 101}, "invalid_value", "concessions[1].percent"},
		{Concession{ID: "cold", Percent: -1}, "invalid_value", "concessions[1].percent"},
		{Concession{ID: "cold", Amount: 100, Percent: 10}, "invalid_value", "concessions[1]"},
		{Concession{ID: "late", Amount: 100, Percent: 10}, "invalid_value", "concessions[1]"},
		{Concession{ID: "cold", Fees: []Category{Food}}, "invalid_value", "concessions[1].fees[0]"},
		{Concession{}, "invalid_value", "concessions[1].id"},
		{Concession{ID: "\xff"}, "invalid_value", "\xff"},
	} {
		_, err := SettleWithConcessions(order, inFull(order), charges, []Concession{{ID: "late"}, c.second})
		expectRefusal(t, err, c.reason, c.subject)
	}
}

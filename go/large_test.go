package mealshares

import (
	"fmt"
	"testing"
)

// A banquet has three dishes for each diner, and ten that everyone shares. Every seventh is short.
func banquet(diners int) (Order, []Delivered) {
	order := Order{
		Discounts: []Adjustment{{Name: "Group order", Amount: 4999}},
		DishFees:  []Adjustment{{Name: "Tax", Amount: Cents(diners) * 311}},
		FlatFees:  []FlatFee{{"Delivery", Delivery, 1999}, {"Tip", Tip, Cents(diners) * 97}},
	}
	var delivered []Delivered
	add := func(category Category, quantity int, shares []Share) {
		n := len(order.Dishes)
		id := ID(fmt.Sprint("dish ", n))
		order.Dishes = append(order.Dishes, Dish{id, string(id), category, Cents(399 + n%1500), quantity, shares})
		if n%7 == 0 {
			quantity /= 2
		}
		delivered = append(delivered, Delivered{Dish: id, Quantity: quantity})
	}

	var everyone []ID
	for n := range diners {
		id := ID(fmt.Sprint("diner ", n))
		everyone = append(everyone, id)
		order.Diners = append(order.Diners, Diner{id, Allowance{2000, []Category{Food, Dessert, Delivery}}})
		for _, category := range []Category{Food, Dessert, Alcohol} {
			add(category, 1, For(id))
		}
	}
	for range 10 {
		add(Food, 1+diners/10, For(everyone...))
	}
	return order, delivered
}

func chargesFor(t testing.TB, order Order) (charges []Charge, total Cents) {
	statement, err := Checkout(order)
	if err != nil {
		t.Fatal(err)
	}
	for _, receipt := range statement.Receipts {
		charges = append(charges, Charge{Diner: receipt.Diner, Charged: receipt.Charged})
		total += receipt.Charged.Personal + receipt.Charged.Employer
	}
	return charges, total
}

func TestFiveThousandDinersAddUpToTheCent(t *testing.T) {
	order, delivered := banquet(5000)
	charges, kept := chargesFor(t, order)
	settlement, err := Settle(order, delivered, charges)
	if err != nil {
		t.Fatal(err)
	}
	for _, refund := range settlement.Refunds {
		kept -= refund.Amount.Personal + refund.Amount.Employer
	}
	expect(t, kept, settlement.Bill.Total)

	var price Cents
	for i, report := range delivered {
		price += order.Dishes[i].UnitPrice * Cents(report.Quantity)
	}
	expect(t, settlement.Bill.Price, price)
}

func TestLaterReportsOnADishForFiveThousandTakeNothingBack(t *testing.T) {
	order, delivered := banquet(5000)
	shared := len(order.Dishes) - 1
	for n := range order.Diners {
		order.Dishes[shared].Shares[n].Portions = 1 + n%5
		if n%2 == 0 {
			order.Diners[n].Allowance.Covers = []Category{Food, Drink}
		}
	}
	charges, kept := chargesFor(t, order)

	// Each report has one drink fewer in place of the dish.
	for drinks := 100; drinks > 97; drinks-- {
		delivered[shared].Quantity = 300
		delivered[shared].Substitutes = []Substitute{{"Juice", Drink, 221, drinks}}
		settlement, err := Settle(order, delivered, charges)
		if err != nil {
			t.Fatal(err)
		}
		for n, refund := range settlement.Refunds {
			expect(t, refund.Excess, Split{})
			charges[n].Refunded.Personal += refund.Amount.Personal
			charges[n].Refunded.Employer += refund.Amount.Employer
			kept -= refund.Amount.Personal + refund.Amount.Employer
		}
		expect(t, kept, settlement.Bill.Total)
	}
}

func BenchmarkSettleTwelveDiners(b *testing.B) {
	order, delivered := banquet(12)
	charges, _ := chargesFor(b, order)
	for b.Loop() {
		if _, err := Settle(order, delivered, charges); err != nil {
			b.Fatal(err)
		}
	}
}

package mealshares

import (
	"bytes"
	"encoding/json"
	"fmt"
	"slices"
	"testing"
)

// A banquet has three dishes for each diner, and ten that everyone shares. Every seventh is short.
func banquet(diners int) (Order, []Delivered) {
	order := Order{
		Discounts: []Adjustment{{Name: "Group order", Amount: 4999}},
		DishFees:  []Adjustment{{Name: "Tax", Amount: Cents(diners) * 311}},
		FlatFees:  []FlatFee{{"Delivery", Delivery, 1999, false}, {"Tip", Tip, Cents(diners) * 97, true}},
	}
	var delivered []Delivered
	add := func(category Category, quantity int, shares []Share) {
		n := len(order.Dishes)
		id := ID(fmt.Sprint("dish ", n))
		order.Dishes = append(order.Dishes, Dish{id, string(id), category, Cents(399 + n%1500), quantity, shares})
		if n%7 == 0 {
			quantity /= 2
		}
		delivered = append(delivered, Delivered{Dish: id, Quantity: quantity})
	}

	var everyone []ID
	for n := range diners {
		id := ID(fmt.Sprint("diner ", n))
		everyone = append(everyone, id)
		order.Diners = append(order.Diners, Diner{id, Allowance{2000, []Category{Food, Dessert, Delivery}}})
		for _, category := range []Category{Food, Dessert, Alcohol} {
			add(category, 1, For(id))
		}
	}
	for range 10 {
		add(Food, 1+diners/10, For(everyone...))
	}
	return order, delivered
}

func TestFiveThousandDinersAddUpToTheCent(t *testing.T) {
	order, delivered := banquet(5000)
	charges, kept := chargesFor(t, order)
	settlement, err := Settle(order, delivered, charges)
	must(t, err)
	expect(t, kept-record(t, settlement.Refunds, charges), settlement.Bill.Total)

	var price Cents
	for i, report := range delivered {
		price += order.Dishes[i].UnitPrice * Cents(report.Quantity)
	}
	expect(t, settlement.Bill.Price, price)
}

func TestLaterReportsOnADishForFiveThousandTakeNothingBack(t *testing.T) {
	order, delivered := banquet(5000)
	shared := len(order.Dishes) - 1
	for n := range order.Diners {
		order.Dishes[shared].Shares[n].Portions = 1 + n%5
		if n%2 == 0 {
			order.Diners[n].Allowance.Covers = []Category{Food, Drink}
		}
	}
	charges, kept := chargesFor(t, order)

	// Each report has one drink fewer in place of the dish.
	for drinks := 100; drinks > 97; drinks-- {
		delivered[shared].Quantity = 300
		delivered[shared].Substitutes = []Substitute{{"Juice", Drink, 221, drinks}}
		settlement, err := Settle(order, delivered, charges)
		must(t, err)
		kept -= record(t, settlement.Refunds, charges)
		expect(t, kept, settlement.Bill.Total)
	}
}

func TestHugeConcessionsForFiveThousandAreGivenInFull(t *testing.T) {
	order, delivered := banquet(5000)
	var everything []ID
	for n, dish := range order.Dishes {
		order.Dishes[n].UnitPrice *= 100_000_000_000
		everything = append(everything, dish.ID)
	}
	charges, kept := chargesFor(t, order)

	// The short dishes run out early, so the second one has to go much further on the rest.
	concessions := []Concession{
		{ID: "late", Amount: kept / 3},
		{ID: "cold", Amount: kept / 3, Dishes: everything, Fees: feeCategories},
	}
	for _, diner := range order.Diners[:500] {
		concessions = append(concessions, Concession{ID: diner.ID, Amount: 2000, Diners: []ID{diner.ID}})
	}
	settlement, err := SettleWithConcessions(order, delivered, charges, concessions)
	must(t, err)
	expect(t, settlement.Bill.Conceded, kept/3*2+500*2000)
	expect(t, kept-record(t, settlement.Refunds, charges), settlement.Bill.Total)
}

func TestPercentsForFiveThousandTakeNothingBackWhenDishesAreShort(t *testing.T) {
	order, delivered := banquet(5000)
	for n := range order.Dishes {
		order.Dishes[n].UnitPrice *= 100_000_000_003
	}
	charges, kept := chargesFor(t, order)
	concessions := []Concession{{ID: "late", Percent: 17}, {ID: "cold", Percent: 33}}
	for _, report := range [][]Delivered{inFull(order), delivered} {
		settlement, err := SettleWithConcessions(order, report, charges, concessions)
		must(t, err)
		kept -= record(t, settlement.Refunds, charges)
		expect(t, kept, settlement.Bill.Total)
	}
}

// replySize is how many bytes the library sends back when it settles this delivery.
func replySize(t *testing.T, order Order, delivered []Delivered) int {
	t.Helper()
	charges, _ := chargesFor(t, order)
	request, err := json.Marshal(map[string]any{"order": order, "delivered": delivered, "charges": charges})
	must(t, err)
	reply, err := call(settle, request)
	if err != nil || !bytes.HasPrefix(reply, []byte(`{"settlement":`)) {
		t.Fatalf("got %.200s, %v", reply, err)
	}
	return len(reply)
}

// boxes is one dish that everyone shares, and a report that lists each of its substitutes by itself.
func boxes(diners, substitutes int) (Order, []Delivered) {
	var order Order
	var everyone []ID
	for n := range diners {
		everyone = append(everyone, ID(fmt.Sprint("diner ", n)))
		order.Diners = append(order.Diners, Diner{everyone[n], Allowance{1000, []Category{Food}}})
	}
	order.Dishes = []Dish{{"box", "Lunch box", Food, 1200, diners + substitutes, For(everyone...)}}
	veggie := slices.Repeat([]Substitute{{"Veggie box", Food, 1000, 1}}, substitutes)
	return order, []Delivered{{"box", diners, veggie}}
}

func TestAThousandSubstitutesInADishForFiveThousand(t *testing.T) {
	order, delivered := boxes(5000, 1000)
	if size := replySize(t, order, delivered); size > 10<<20 {
		t.Fatalf("the reply takes %d MB", size>>20)
	}

	charges, _ := chargesFor(t, order)
	settlement, err := Settle(order, delivered, charges)
	must(t, err)
	expect(t, settlement.Bill.Total, 5000*1200+1000*1000)
	expect(t, settlement.Receipts[4999].Lines[0].Dish.Substitutes, delivered[0].Substitutes)
}

// A list that's repeated on every line would make the reply grow with the product of their sizes.
// So the same additions to a request have to add about as much for 200 diners as for two.
func TestOnlyNewLinesAddToTheReplyForEachDiner(t *testing.T) {
	for name, lengthen := range map[string]func(*Order, *Delivered){
		"substitutes": func(_ *Order, report *Delivered) {
			report.Substitutes = append(report.Substitutes, Substitute{"Soup", Food, 500, 1})
			report.Quantity--
		},
		"discounts": func(order *Order, _ *Delivered) {
			order.Discounts = append(order.Discounts, Adjustment{"Offer", 1, []ID{"box"}})
		},
		"dish fees": func(order *Order, _ *Delivered) {
			order.DishFees = append(order.DishFees, Adjustment{"Tax", 1, []ID{"box"}})
		},
		"diners with no dishes": func(order *Order, _ *Delivered) {
			order.Diners = append(order.Diners, Diner{ID: ID(fmt.Sprint("guest ", len(order.Diners)))})
		},
	} {
		growth := func(diners int) int {
			order, delivered := boxes(diners, 1)
			order.Dishes[0].Quantity += 100
			delivered[0].Quantity += 100
			before := replySize(t, order, delivered)
			for range 100 {
				lengthen(&order, &delivered[0])
			}
			return replySize(t, order, delivered) - before
		}

		// A line's amounts may gain a few digits.
		if few, many := growth(2), growth(200); many > few+200*20 {
			t.Errorf("100 more %s add %d bytes for two diners, and %d for 200", name, few, many)
		}
	}
}

func BenchmarkSettleTwelveDiners(b *testing.B) {
	order, delivered := banquet(12)
	charges, _ := chargesFor(b, order)
	for b.Loop() {
		_, err := Settle(order, delivered, charges)
		must(b, err)
	}
}

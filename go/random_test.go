package mealshares

import (
	"errors"
	"fmt"
	"math"
	"math/rand/v2"
	"slices"
	"testing"
)

var (
	dishCategories = []Category{Food, Drink, Dessert, Alcohol, Other}
	feeCategories  = []Category{Delivery, Service, Tip}
)

type dice struct{ *rand.Rand }

// number is usually an everyday one, and otherwise tiny or of any size that fits.
func (d dice) number(everyday int) int {
	switch d.IntN(12) {
	case 0, 1:
		return d.IntN(3)
	case 2:
		return (math.MaxInt64 - 1) >> d.IntN(63)
	}
	return d.IntN(everyday)
}

func oneOf[T any](d dice, choices []T) T { return choices[d.IntN(len(choices))] }

// someOf returns at least one of the choices, in any order.
func someOf[T any](d dice, choices []T) (chosen []T) {
	for _, at := range d.Perm(len(choices))[:1+d.IntN(1+d.IntN(len(choices)))] {
		chosen = append(chosen, choices[at])
	}
	return chosen
}

func (d dice) order() (order Order) {
	var diners, dishes []ID
	for n := range 12 {
		diners = append(diners, ID(fmt.Sprint("diner ", n)))
		covers := someOf(d, slices.Concat(dishCategories, feeCategories))
		order.Diners = append(order.Diners, Diner{diners[n], Allowance{Cents(d.number(2500)), covers}})
	}
	for n := range 1 + d.IntN(12) {
		dishes = append(dishes, ID(fmt.Sprint("dish ", n)))
		shares := For(someOf(d, diners)...)
		for i := range shares {
			shares[i].Portions += d.number(2)
		}
		price, quantity := Cents(d.number(2500)), 1+d.number(4)
		order.Dishes = append(order.Dishes, Dish{dishes[n], "", oneOf(d, dishCategories), price, quantity, shares})
	}
	for range d.IntN(4) {
		adjustment := func() Adjustment {
			return Adjustment{"", Cents(d.number(600)), oneOf(d, [][]ID{nil, someOf(d, dishes)})}
		}
		order.Discounts = append(order.Discounts, adjustment())
		order.DishFees = append(order.DishFees, adjustment())
		fee := FlatFee{"", oneOf(d, feeCategories), Cents(d.number(900)), d.IntN(2) == 0}
		order.FlatFees = append(order.FlatFees, fee)
	}
	return order
}

func (d dice) report(dish Dish) Delivered {
	left := dish.Quantity
	some := func() int {
		count := min(d.number(4), left)
		left -= count
		return count
	}
	report := Delivered{Dish: dish.ID, Quantity: some()}
	for range d.IntN(3) {
		if count := some(); count > 0 {
			substitute := Substitute{"", oneOf(d, dishCategories), Cents(d.number(2500)), count}
			report.Substitutes = append(report.Substitutes, substitute)
		}
	}
	return report
}

func (d dice) concession(id ID, order Order) Concession {
	concession := Concession{ID: id, Amount: Cents(d.number(2500))}
	if d.IntN(3) == 0 {
		concession = Concession{ID: id, Percent: 1 + d.IntN(100)}
	}
	for range d.IntN(3) {
		concession.Dishes = append(concession.Dishes, oneOf(d, order.Dishes).ID)
	}
	for range d.IntN(2) {
		concession.Fees = append(concession.Fees, oneOf(d, feeCategories))
	}
	for range d.IntN(2) * d.IntN(6) {
		concession.Diners = append(concession.Diners, oneOf(d, order.Diners).ID)
	}
	return concession
}

// The dishes are reported one at a time, and each refund is recorded, as a service would do it.
func TestRandomLunchesForTwelveKeepTheRules(t *testing.T) {
	const lunches = 600
	accepted := 0
	for seed := range uint64(lunches) {
		d := dice{rand.New(rand.NewPCG(seed, 0))}
		order := d.order()
		_, err := Checkout(order)
		if refusal := (*Refusal)(nil); errors.As(err, &refusal) &&
			slices.Contains([]string{"too_large", "discount_too_large", "fee_on_free_dishes"}, refusal.Reason) {
			continue
		}
		accepted++
		t.Run(fmt.Sprint(seed), func(t *testing.T) { settleDishByDish(t, d, order) })
		t.Run(fmt.Sprint(seed, " with concessions"), func(t *testing.T) { concedeDishByDish(t, d, order) })
	}
	if accepted < lunches/2 {
		t.Errorf("only %d of %d lunches were accepted", accepted, lunches)
	}
}

func settleDishByDish(t *testing.T, d dice, order Order) {
	charges, kept := chargesFor(t, order)
	delivered := inFull(order)

	for at, dish := range order.Dishes {
		delivered[at] = d.report(dish)
		settlement, err := Settle(order, delivered, charges)
		must(t, err)
		kept -= record(t, settlement.Refunds, charges)
		for n, refund := range settlement.Refunds {
			if !slices.ContainsFunc(dish.Shares, func(share Share) bool { return share.Diner == refund.Diner }) {
				expect(t, refund.Amount, Split{})
			}
			charge := charges[n]
			expect(t, settlement.Receipts[n].Owed, Split{
				Personal: charge.Charged.Personal - charge.Refunded.Personal,
				Employer: charge.Charged.Employer - charge.Refunded.Employer,
			})
		}
		expect(t, kept, settlement.Bill.Total)
		expectLinesToMakeTheBill(t, settlement.Statement)
		expectLinesToShow(t, settlement.Statement, delivered)
	}
}

// Each report comes with one more concession, which goes anywhere among the others.
func concedeDishByDish(t *testing.T, d dice, order Order) {
	charges, kept := chargesFor(t, order)
	delivered := inFull(order)
	var concessions []Concession
	for at, dish := range order.Dishes {
		delivered[at] = d.report(dish)
		concessions = slices.Insert(concessions, d.IntN(at+1), d.concession(dish.ID, order))
		settlement, err := SettleWithConcessions(order, delivered, charges, concessions)
		must(t, err)
		kept -= record(t, settlement.Refunds, charges)
		expect(t, kept, settlement.Bill.Total)
		expectLinesToMakeTheBill(t, settlement.Statement)

		var given Cents
		for n, concession := range concessions {
			grant := settlement.Grants[n]
			unused := concession.Amount - grant.Given
			if concession.Percent > 0 {
				unused = 0
			}
			expect(t, grant, Grant{concession.ID, grant.Given, unused})
			given += grant.Given
		}
		expect(t, given, settlement.Bill.Conceded)
	}
}

func expectLinesToMakeTheBill(t *testing.T, statement Statement) {
	t.Helper()
	var sum Bill
	for _, receipt := range statement.Receipts {
		for _, line := range receipt.Lines {
			sum.Price += line.Delivered.Price
			sum.Discount += line.Delivered.Discount
			sum.Fees += line.Delivered.Fees
			sum.Waived += line.Waived
			sum.Conceded += line.Conceded.Personal + line.Conceded.Employer
			sum.Total += line.Owed.Personal + line.Owed.Employer
		}
	}
	expect(t, sum, statement.Bill)
}

func expectLinesToShow(t *testing.T, statement Statement, delivered []Delivered) {
	t.Helper()
	for _, receipt := range statement.Receipts {
		for _, line := range receipt.Lines {
			if line.Dish == nil {
				continue
			}
			at := slices.IndexFunc(delivered, func(report Delivered) bool { return report.Dish == line.Dish.ID })
			expect(t, line.Dish.Arrived, delivered[at].Quantity)
			expect(t, line.Dish.Substitutes, append([]Substitute{}, delivered[at].Substitutes...))
		}
	}
}

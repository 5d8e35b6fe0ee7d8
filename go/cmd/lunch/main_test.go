package main

import (
	_ "embed"
	"errors"
	"slices"
	"strings"
	"testing"

	meal "mealshares"
)

//go:embed testdata/receipts.txt
var receipts string

func TestReceipts(t *testing.T) {
	var out strings.Builder
	if err := run(&out); err != nil {
		t.Fatal(err)
	}
	if out.String() != receipts {
		t.Errorf("the output differs from testdata/receipts.txt:\n%s", out.String())
	}
}

// refundedWithout returns those who get a refund if all that's missing is one of this diner's dish.
func refundedWithout(t *testing.T, diner meal.ID, name string) (refunded []meal.ID) {
	t.Helper()
	order := teamLunch()
	checkout, err := meal.Checkout(order)
	if err != nil {
		t.Fatal(err)
	}
	var delivered []meal.Delivered
	for _, dish := range order.Dishes {
		if dish.Name == name && slices.Contains(dish.Shares, meal.Share{Diner: diner, Portions: 1}) {
			dish.Quantity--
		}
		delivered = append(delivered, meal.Delivered{Dish: dish.ID, Quantity: dish.Quantity})
	}
	settlement, err := meal.Settle(order, delivered, chargesOf(checkout))
	if err != nil {
		t.Fatal(err)
	}
	for _, refund := range settlement.Refunds {
		if refund.Amount != (meal.Split{}) {
			refunded = append(refunded, refund.Diner)
		}
	}
	return refunded
}

func TestTheChargesGuardAgainstAChangedOrder(t *testing.T) {
	order := teamLunch()
	checkout, err := meal.Checkout(order)
	if err != nil {
		t.Fatal(err)
	}
	// Fay's allowance is used up either way, so her totals stay as they were.
	order.Diners[5].Allowance.Covers = []meal.Category{meal.Food, meal.Tip}
	_, err = meal.Settle(order, whatCame(order), chargesOf(checkout))
	if refusal := (*meal.Refusal)(nil); !errors.As(err, &refusal) || refusal.Reason != "order_changed" {
		t.Errorf("got %v, want order_changed", err)
	}
}

func TestOnlyAnaIsRefundedForHerPadThai(t *testing.T) {
	if refunded := refundedWithout(t, "Ana", "Pad thai"); !slices.Equal(refunded, []meal.ID{"Ana"}) {
		t.Errorf("the refund goes to %v", refunded)
	}
}

func TestAMissingDishIsRefundedToItsOwnerUnlessItWasForTheTable(t *testing.T) {
	for _, dish := range teamLunch().Dishes {
		for _, share := range dish.Shares {
			want := []meal.ID{share.Diner}
			if dish.Name == "Spring rolls" {
				want = []meal.ID{"Ana", "Fay", "Lee"}
			}
			if refunded := refundedWithout(t, share.Diner, dish.Name); !slices.Equal(refunded, want) {
				t.Errorf("the refund for %s's %s goes to %v", share.Diner, dish.Name, refunded)
			}
		}
	}
}

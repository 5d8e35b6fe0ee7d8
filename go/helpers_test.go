// The checks, and the steps of a caller, that the test files share.

package mealshares

import (
	"errors"
	"reflect"
	"testing"
)

func must(t testing.TB, err error) {
	t.Helper()
	if err != nil {
		t.Fatal(err)
	}
}

func expect[T any](t *testing.T, got, want T) {
	t.Helper()
	if !reflect.DeepEqual(got, want) {
		t.Errorf("got  %+v\nwant %+v", got, want)
	}
}

func expectRefusal(t *testing.T, err error, reason, subject string) {
	t.Helper()
	var refusal *Refusal
	if !errors.As(err, &refusal) {
		t.Fatalf("got %v, want a refusal for %s", err, reason)
	}
	expect(t, [2]string{refusal.Reason, refusal.Subject}, [2]string{reason, subject})
}

// chargesFor checks the order out, and returns what a caller stores, and the total that's charged.
func chargesFor(t testing.TB, order Order) (charges []Charge, total Cents) {
	t.Helper()
	statement, err := Checkout(order)
	must(t, err)
	for _, receipt := range statement.Receipts {
		charges = append(charges, Charge{Diner: receipt.Diner, Charged: receipt.Charged, Seal: receipt.Seal})
		total += receipt.Charged.Personal + receipt.Charged.Employer
	}
	return charges, total
}

// inFull reports that everything came.
func inFull(order Order) (delivered []Delivered) {
	for _, dish := range order.Dishes {
		delivered = append(delivered, Delivered{Dish: dish.ID, Quantity: dish.Quantity})
	}
	return delivered
}

// record adds the refunds to the charges, and returns their total. None may have an excess.
func record(t *testing.T, refunds []Refund, charges []Charge) (total Cents) {
	t.Helper()
	for n, refund := range refunds {
		expect(t, refund.Excess, Split{})
		charges[n].Refunded.Personal += refund.Amount.Personal
		charges[n].Refunded.Employer += refund.Amount.Employer
		total += refund.Amount.Personal + refund.Amount.Employer
	}
	return total
}

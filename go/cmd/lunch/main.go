// Lunch checks out a sample order, settles it after a short delivery and a concession, and prints
// the receipts.
package main

import (
	"fmt"
	"io"
	"log"
	"os"
	"strings"

	meal "mealshares"
)

func main() {
	if err := run(os.Stdout); err != nil {
		log.Fatal(err)
	}
}

func run(out io.Writer) error {
	order := teamLunch()
	checkout, err := meal.Checkout(order)
	if err != nil {
		return err
	}

	// A real service charges the cards here, and stores these with the order.
	charges := chargesOf(checkout)

	settlement, err := meal.SettleWithConcessions(order, whatCame(order), charges, whatSupportGave())
	if err != nil {
		return err
	}

	var text strings.Builder
	for i, receipt := range settlement.Receipts {
		writeReceipt(&text, receipt, settlement.Refunds[i])
	}
	for _, grant := range settlement.Grants {
		fmt.Fprintf(&text, "%s: %s given, %s unused\n", grant.ID, dollars(grant.Given), dollars(grant.Unused))
	}
	fmt.Fprintf(&text, "Charged at checkout: %s\n", dollars(checkout.Bill.Total))
	fmt.Fprintf(&text, "Final bill:          %s\n", dollars(settlement.Bill.Total))
	_, err = io.WriteString(out, text.String())
	return err
}

func chargesOf(checkout meal.Statement) (charges []meal.Charge) {
	for _, receipt := range checkout.Receipts {
		charges = append(charges, meal.Charge{Diner: receipt.Diner, Charged: receipt.Charged, Seal: receipt.Seal})
	}
	return charges
}

func writeReceipt(text *strings.Builder, receipt meal.Receipt, refund meal.Refund) {
	const columns = "%-38s %8s %9s\n"
	row := func(label string, split meal.Split) {
		fmt.Fprintf(text, columns, "  "+label, dollars(split.Personal), dollars(split.Employer))
	}

	fmt.Fprintf(text, columns, receipt.Diner, "you", "employer")
	for _, line := range receipt.Lines {
		row(describe(line.Item), line.Owed)
		if line.Conceded != (meal.Split{}) {
			row("  after a concession of", line.Conceded)
		}
	}
	row("Total", receipt.Owed)
	if refund.Amount != (meal.Split{}) {
		row("Charged at checkout", receipt.Charged)
		row("Refund", refund.Amount)
	}
	text.WriteString("\n")
}

func describe(item meal.Item) string {
	if item.Dish == nil {
		return item.Name
	}
	description := item.Name
	missing := item.Dish.Quantity - item.Dish.Arrived
	for _, substitute := range item.Dish.Substitutes {
		description += " (got " + substitute.Name + ")"
		missing -= substitute.Quantity
	}
	if missing > 0 {
		description += fmt.Sprintf(" (%d of %d missing)", missing, item.Dish.Quantity)
	}
	return description
}

func dollars(amount meal.Cents) string {
	return fmt.Sprintf("$%d.%02d", amount/100, amount%100)
}

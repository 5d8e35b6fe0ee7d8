package mealshares

// Cents is an amount in the currency's smallest unit. It's never negative.
type Cents int64

// ID names a diner, a dish or a concession within one order. It's non-empty UTF-8, and is compared
// exactly.
type ID string

// Category says what a line of a receipt is for, and so whether an allowance covers it.
type Category string

// The categories of dishes and substitutes.
const (
	Food    Category = "food"
	Drink   Category = "drink"
	Dessert Category = "dessert"
	Alcohol Category = "alcohol"
	Other   Category = "other"
)

// The categories of flat fees.
const (
	Delivery Category = "delivery"
	Service  Category = "service"
	Tip      Category = "tip"
)

// Order is a group's order as it was placed.
type Order struct {
	Diners []Diner `json:"diners,omitempty"`
	Dishes []Dish  `json:"dishes,omitempty"`
	// Discounts on listed dishes are taken in the order given, if they fit that way.
	Discounts []Adjustment `json:"discounts,omitempty"`
	// DishFees follow the price of the food, as sales tax does. An allowance that covers a dish
	// also covers these fees on it, whatever they're for, so a tip or a service fee is a FlatFee.
	// Each goes by its dishes' discounted prices, or their full ones if it's more than those.
	DishFees []Adjustment `json:"dish_fees,omitempty"`
	FlatFees []FlatFee    `json:"flat_fees,omitempty"`
}

// Diner is one person in the group.
type Diner struct {
	ID        ID        `json:"id"`
	Allowance Allowance `json:"allowance"`
}

// Allowance is the most that an employer pays toward this order, and the only things that it pays
// for. The zero value pays for nothing.
type Allowance struct {
	Limit  Cents      `json:"limit"`
	Covers []Category `json:"covers,omitempty"`
}

// Dish is one line of the order. Its Quantity is at least 1. Those who share it also share the
// refund if some of it is missing, so people who each order the same thing need a Dish each.
type Dish struct {
	ID        ID       `json:"id"`
	Name      string   `json:"name"`
	Category  Category `json:"category"`
	UnitPrice Cents    `json:"unit_price"`
	Quantity  int      `json:"quantity"`
	Shares    []Share  `json:"shares,omitempty"`
}

// Share has a diner pay for their Portions out of all the portions in the dish's shares.
type Share struct {
	Diner    ID  `json:"diner"`
	Portions int `json:"portions"`
}

// For returns the shares of a dish that's for one diner, or for several equally.
func For(diners ...ID) []Share {
	shares := make([]Share, len(diners))
	for i, diner := range diners {
		shares[i] = Share{Diner: diner, Portions: 1}
	}
	return shares
}

// Adjustment is a discount or a fee on the listed dishes, or on all of them if none is listed.
type Adjustment struct {
	Name   string `json:"name"`
	Amount Cents  `json:"amount"`
	Dishes []ID   `json:"dishes,omitempty"`
}

// FlatFee is divided among the diners who have a share of some dish. An allowance pays for it only
// if it covers the Category, and it doesn't shrink when a dish is missing.
type FlatFee struct {
	Name     string   `json:"name"`
	Category Category `json:"category"`
	Amount   Cents    `json:"amount"`
	// ByPrice divides it by what each diner's dishes cost at checkout, with their discounts and
	// dish fees, as suits a percentage tip. If it's more than all the dishes cost, the discounts are
	// left out. Without ByPrice, or if no dish has a price, it's divided equally.
	ByPrice bool `json:"by_price,omitempty"`
}

// Delivered says how many of a dish came as ordered, and what came in place of others. The rest
// are missing.
type Delivered struct {
	Dish        ID           `json:"dish"`
	Quantity    int          `json:"quantity"`
	Substitutes []Substitute `json:"substitutes,omitempty"`
}

// Substitute came in place of Quantity units of a dish.
type Substitute struct {
	Name      string   `json:"name"`
	Category  Category `json:"category"`
	UnitPrice Cents    `json:"unit_price"`
	Quantity  int      `json:"quantity"`
}

// Concession is money that support gives back, as for cold food or a late order. It's on the lines
// for the listed Dishes, and for every flat fee whose category is in Fees. If it lists neither,
// it's on all the dishes and no flat fee.
type Concession struct {
	ID     ID    `json:"id"`
	Amount Cents `json:"amount"`
	// Percent, from 1 to 100, gives that much of what's still owed on its lines when its turn comes.
	// Amount then has to be zero. README.md says how it's rounded.
	Percent int        `json:"percent,omitempty"`
	Dishes  []ID       `json:"dishes,omitempty"`
	Fees    []Category `json:"fees,omitempty"`
	// Diners, if there are any, narrows it to their lines.
	Diners []ID `json:"diners,omitempty"`
}

// Split is an amount, by who pays it or gets it back.
type Split struct {
	Personal Cents `json:"personal"`
	Employer Cents `json:"employer"`
}

// Charge is what a diner and their employer were charged at checkout, and have had back since.
type Charge struct {
	Diner    ID    `json:"diner"`
	Charged  Split `json:"charged"`
	Refunded Split `json:"refunded"`
	// Seal is the one on the diner's receipt from Checkout. With it, Settle refuses an order that
	// has changed since. If it's empty, a change that leaves each payer's total alone isn't noticed.
	Seal string `json:"seal,omitempty"`
}

// Settlement has a receipt and a refund for each of the order's diners, in the same order.
type Settlement struct {
	Statement `json:"statement"`
	Refunds   []Refund `json:"refunds"`
	// Grants has one for each concession, in the order given.
	Grants []Grant `json:"grants"`
}

// Grant is what became of a concession's amount.
type Grant struct {
	ID ID `json:"id"`
	// Given is what came off the bill. Like a credit, it counts what earlier settlements refunded,
	// and it can fall if less turns out to have come.
	Given Cents `json:"given"`
	// Unused is the rest, which nobody on the concession's lines still owed. It's zero for a percent.
	Unused Cents `json:"unused"`
}

// Refund is the money to move for one diner, which is often none.
type Refund struct {
	Diner ID `json:"diner"`
	// Amount is what to send back now, to the diner's card and to their allowance.
	Amount Split `json:"amount"`
	// Excess is how far earlier refunds went beyond the receipt's credit, as when a missing dish
	// turns up.
	Excess Split `json:"excess"`
}

// Statement has a receipt for each of the order's diners, in the same order.
type Statement struct {
	Receipts []Receipt `json:"receipts"`
	Bill     Bill      `json:"bill"`
}

// Bill is the whole order as it was delivered. Total is Price - Discount + Fees - Waived -
// Conceded.
type Bill struct {
	Price    Cents `json:"price"`
	Discount Cents `json:"discount"`
	Fees     Cents `json:"fees"`
	Waived   Cents `json:"waived"`
	Conceded Cents `json:"conceded"`
	Total    Cents `json:"total"`
}

// Receipt is one diner's lines, and their totals.
type Receipt struct {
	Diner ID     `json:"diner"`
	Lines []Line `json:"lines"`
	Amounts
	// Seal stands for the order, and is the same on all of its receipts. It's 1 to 64 printable
	// ASCII characters. Store the one from Checkout with the charge.
	Seal string `json:"seal"`
}

// Line is an item, and who pays for it.
type Line struct {
	Item `json:"item"`
	Amounts
}

// Amounts are the money on a line or on a whole receipt.
type Amounts struct {
	// Charged is what's paid at checkout, and Owed is what's paid in the end.
	Charged Split `json:"charged"`
	Owed    Split `json:"owed"`
	// Credit is the difference. It counts earlier refunds too, so pay Refund.Amount and not this.
	Credit Split `json:"credit"`
	// Conceded is the part of the credit that came from concessions.
	Conceded Split `json:"conceded"`
	// Waived is the part of the delivered cost that nobody pays.
	Waived Cents `json:"waived"`
}

// Item is one diner's part of a dish or of a flat fee.
type Item struct {
	Name     string   `json:"name"`
	Category Category `json:"category"`
	// Dish is nil for a flat fee.
	Dish      *Outcome `json:"dish"`
	Ordered   Cost     `json:"ordered"`
	Delivered Cost     `json:"delivered"`
}

// Outcome is what became of a whole dish, whoever shares it. The lines for one dish share one
// slice of Substitutes, which is a copy of the delivery's.
type Outcome struct {
	ID          ID           `json:"id"`
	UnitPrice   Cents        `json:"unit_price"`
	Quantity    int          `json:"quantity"`
	Arrived     int          `json:"arrived"`
	Substitutes []Substitute `json:"substitutes"`
}

// Cost is an amount to pay. Total is Price - Discount + Fees.
type Cost struct {
	Price    Cents `json:"price"`
	Discount Cents `json:"discount"`
	Fees     Cents `json:"fees"`
	Total    Cents `json:"total"`
}

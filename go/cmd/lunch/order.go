package main

import (
	"slices"

	meal "mealshares"
)

// teamLunch is an order by twelve coworkers. Each has $18 for anything but alcohol and the tip,
// except Lee, who's a contractor.
func teamLunch() meal.Order {
	team := []meal.ID{"Ana", "Ben", "Cho", "Dev", "Eli", "Fay", "Gus", "Hana", "Ivo", "Jo", "Kim", "Lee"}
	allowance := meal.Allowance{
		Limit:  1800,
		Covers: []meal.Category{meal.Food, meal.Drink, meal.Dessert, meal.Delivery},
	}
	var diners []meal.Diner
	for _, id := range team {
		diner := meal.Diner{ID: id}
		if id != "Lee" {
			diner.Allowance = allowance
		}
		diners = append(diners, diner)
	}

	springRolls := meal.Dish{
		ID:        "Spring rolls",
		Name:      "Spring rolls",
		Category:  meal.Food,
		UnitPrice: 799,
		Quantity:  2,
		Shares:    meal.For("Ana", "Fay", "Lee"),
	}
	return meal.Order{
		Diners: diners,
		Dishes: slices.Concat(
			oneEach("Pad thai", meal.Food, 1450, "Ana", "Ben", "Cho"),
			oneEach("Green curry", meal.Food, 1595, "Dev", "Eli"),
			oneEach("Crispy duck", meal.Food, 2200, "Fay"),
			oneEach("Tofu laksa", meal.Food, 1375, "Gus"),
			oneEach("Fried rice", meal.Food, 1250, "Hana", "Ivo", "Jo", "Kim", "Lee"),
			[]meal.Dish{springRolls},
			oneEach("Mango rice", meal.Dessert, 850, "Dev"),
			oneEach("Lager", meal.Alcohol, 650, "Ben", "Gus"),
		),
		Discounts: []meal.Adjustment{{Name: "Group order", Amount: 2000}},
		DishFees:  []meal.Adjustment{{Name: "Sales tax", Amount: 1696}},
		FlatFees: []meal.FlatFee{
			{Name: "Delivery", Category: meal.Delivery, Amount: 599},
			{Name: "Tip", Category: meal.Tip, Amount: 2000},
		},
	}
}

// oneEach gives each diner a dish of their own. If they shared one with a larger quantity, they
// would also share the refund when one person's didn't come.
func oneEach(name string, category meal.Category, price meal.Cents, diners ...meal.ID) (dishes []meal.Dish) {
	for _, diner := range diners {
		dishes = append(dishes, meal.Dish{
			ID:        diner + "'s " + meal.ID(name),
			Name:      name,
			Category:  category,
			UnitPrice: price,
			Quantity:  1,
			Shares:    meal.For(diner),
		})
	}
	return dishes
}

// whatCame is the courier's report. The laksa and one plate of spring rolls are missing, and the
// kitchen ran out of duck.
func whatCame(order meal.Order) (delivered []meal.Delivered) {
	for _, dish := range order.Dishes {
		report := meal.Delivered{Dish: dish.ID, Quantity: dish.Quantity}
		switch dish.ID {
		case "Gus's Tofu laksa", "Spring rolls":
			report.Quantity--
		case "Fay's Crispy duck":
			report.Quantity--
			report.Substitutes = []meal.Substitute{
				{Name: "Basil chicken", Category: meal.Food, UnitPrice: 1650, Quantity: 1},
			}
		}
		delivered = append(delivered, report)
	}
	return delivered
}

// whatSupportGave is $4 off the spring rolls that did come, since they were cold.
func whatSupportGave() []meal.Concession {
	return []meal.Concession{{ID: "Cold spring rolls", Amount: 400, Dishes: []meal.ID{"Spring rolls"}}}
}

package main

import meal "mealshares"

// teamLunch is an order by twelve coworkers. Each has $18 for anything but alcohol and the tip,
// except Lee, who's a contractor.
func teamLunch() meal.Order {
	team := []meal.ID{"Ana", "Ben", "Cho", "Dev", "Eli", "Fay", "Gus", "Hana", "Ivo", "Jo", "Kim", "Lee"}
	allowance := meal.Allowance{
		Limit:  1800,
		Covers: []meal.Category{meal.Food, meal.Drink, meal.Dessert, meal.Delivery},
	}
	var diners []meal.Diner
	for _, id := range team {
		diner := meal.Diner{ID: id}
		if id != "Lee" {
			diner.Allowance = allowance
		}
		diners = append(diners, diner)
	}

	return meal.Order{
		Diners: diners,
		Dishes: []meal.Dish{
			dish("Pad thai", meal.Food, 1450, 3, "Ana", "Ben", "Cho"),
			dish("Green curry", meal.Food, 1595, 2, "Dev", "Eli"),
			dish("Crispy duck", meal.Food, 2200, 1, "Fay"),
			dish("Tofu laksa", meal.Food, 1375, 1, "Gus"),
			dish("Fried rice", meal.Food, 1250, 5, "Hana", "Ivo", "Jo", "Kim", "Lee"),
			dish("Spring rolls", meal.Food, 799, 2, "Ana", "Fay", "Lee"),
			dish("Mango rice", meal.Dessert, 850, 1, "Dev"),
			dish("Lager", meal.Alcohol, 650, 2, "Ben", "Gus"),
		},
		Discounts: []meal.Adjustment{{Name: "Group order", Amount: 2000}},
		DishFees:  []meal.Adjustment{{Name: "Sales tax", Amount: 1696}},
		FlatFees: []meal.FlatFee{
			{Name: "Delivery", Category: meal.Delivery, Amount: 599},
			{Name: "Tip", Category: meal.Tip, Amount: 2000},
		},
	}
}

func dish(name string, category meal.Category, price meal.Cents, quantity int, diners ...meal.ID) meal.Dish {
	return meal.Dish{
		ID:        meal.ID(name),
		Name:      name,
		Category:  category,
		UnitPrice: price,
		Quantity:  quantity,
		Shares:    meal.For(diners...),
	}
}

// whatCame is the courier's report. The laksa and one plate of spring rolls are missing, and the
// kitchen ran out of duck.
func whatCame() []meal.Delivered {
	chicken := meal.Substitute{Name: "Basil chicken", Category: meal.Food, UnitPrice: 1650, Quantity: 1}
	return []meal.Delivered{
		{Dish: "Pad thai", Quantity: 3},
		{Dish: "Green curry", Quantity: 2},
		{Dish: "Crispy duck", Quantity: 0, Substitutes: []meal.Substitute{chicken}},
		{Dish: "Tofu laksa", Quantity: 0},
		{Dish: "Fried rice", Quantity: 5},
		{Dish: "Spring rolls", Quantity: 1},
		{Dish: "Mango rice", Quantity: 1},
		{Dish: "Lager", Quantity: 2},
	}
}

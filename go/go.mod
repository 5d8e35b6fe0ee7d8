module mealshares

go 1.24

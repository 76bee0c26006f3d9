
4286571351 22983 29 2 4183

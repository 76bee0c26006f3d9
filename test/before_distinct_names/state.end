
2420624407 8531 12 2 4049

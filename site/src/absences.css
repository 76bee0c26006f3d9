.absence { margin: 0 }

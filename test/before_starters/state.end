
4086044989 16475 20 2 4048

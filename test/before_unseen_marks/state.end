
4062227861 11772 17 2 4256


1463735970 17793 29 2 10477


1977990340 6836 13 2 4352

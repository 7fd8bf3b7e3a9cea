
3687232282 11506 19 2 4279

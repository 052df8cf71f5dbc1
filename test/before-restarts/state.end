
3548733029 3944 17 2 2018

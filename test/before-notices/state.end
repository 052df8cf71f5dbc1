
2268518015 21552 90 2 1849


2295671894 5937 12 2 4420

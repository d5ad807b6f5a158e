
3394755807 27930 32 2 5119

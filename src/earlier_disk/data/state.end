
582236131 22512 54 2 5211

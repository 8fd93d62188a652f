SF 78, pin, trench 2.
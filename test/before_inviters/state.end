
2606416652 17584 29 2 5123


1520855020 2208 5 2 1914

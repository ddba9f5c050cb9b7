
2803646192 41242 74 2 6695


778545521 39836 72 2 6175

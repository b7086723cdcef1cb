
2957214393 7042 14 2 4651

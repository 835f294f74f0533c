
3912549641 7789 35 2 2090

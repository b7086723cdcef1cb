
3153814078 8592 13 3 6338


337382911 6983 18 2 4355

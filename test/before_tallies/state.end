
1769022622 12223 20 2 4967

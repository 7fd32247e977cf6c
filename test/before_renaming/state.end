
1229165114 12540 22 2 5022

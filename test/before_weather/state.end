
1110618781 21057 34 2 4803

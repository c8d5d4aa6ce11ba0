
3098161540 3009 7 2 1561

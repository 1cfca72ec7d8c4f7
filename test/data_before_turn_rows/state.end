
1729841117 72682 6 5 72451
00

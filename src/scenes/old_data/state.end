
1792317663 9220 16 2 4665

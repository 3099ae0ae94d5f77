
1009942299 9177 23 2 2952

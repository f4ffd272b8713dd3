2 2 2 2 2 2 2 2 2 2 2 2 2 2 2 2 2 2 2 2 2 2 2 2 2 2 2 2 2 2 2 2 2 2 2 ~ ~ ~ 2 2 2 2 2 2 2 2 2 2 2 2 2 2 2 2 2 2 2 2 2 2 2 2 2 2 2 2 2 3 3 3 3 4 4 4 4 4 4 6 6 6
2 2 2 2 2 2 2 2 2 2 2 2 2 2 2 2 2 2 2 2 2 2 2 2 2 2 2 2 2 2 2 2 2 2 2 2 ~ ~ ~ 2 2 2 2 2 2 2 2 2 2 2 2 2 2 2 2 2 2 2 2 2 2 2 2 2 2 2 2 2 3 3 3 3 4 4 4 4 4 6 6 6
2 2 2 2 2 2 2 2 2 2 2 2 2 2 2 2 2 2 2 2 2 2 2 2 2 2 2 2 2 2 2 2 2 2 2 2 2 ~ ~ 2 2 2 2 2 2 2 2 2 2 2 2 2 2 2 2 2 2 2 2 2 2 2 2 2 2 2 2 2 3 3 3 3 3 3 3 3 4 4 6 6
2 2 2 2 2 2 2 2 2 2 2 2 2 2 2 2 2 2 2 2 2 2 2 2 2 2 2 2 2 2 2 2 2 2 2 2 2 ~ ~ ~ 2 2 2 2 2 2 2 2 2 2 2 2 2 2 2 2 2 2 2 2 2 2 2 2 2 2 2 2 2 3 3 3 3 3 3 3 3 4 4 6
2 2 3 3 3 3 2 2 2 2 2 2 2 2 2 2 2 2 2 2 2 2 2 2 2 2 2 2 2 2 2 2 2 2 2 2 2 2 ~ ~ ~ 2 2 2 2 2 2 2 2 2 2 2 2 2 2 2 2 2 2 2 3 3 3 3 2 2 2 2 2 2 2 3 3 3 3 3 3 3 4 4
3 3 3 3 3 3 3 2 2 2 2 2 2 2 2 2 2 2 2 2 2 2 2 2 2 2 2 2 2 2 2 2 2 2 2 2 2 2 2 ~ ~ 2 2 2 2 2 2 2 2 2 2 2 2 2 2 2 2 2 2 3 3 3 3 3 3 2 2 2 2 2 2 2 2 2 2 2 3 3 3 4
3 3 3 3 3 3 3 2 2 2 2 2 2 2 2 2 2 2 2 2 2 2 2 2 2 2 2 2 2 2 2 2 2 2 2 2 2 2 2 ~ ~ ~ 2 2 2 2 2 2 2 2 2 2 2 2 2 2 2 2 2 3 3 3 3 3 3 3 3 2 2 2 2 2 2 1 1 1 1 2 3 3
3 3 3 3 3 3 3 2 2 2 2 2 2 2 2 2 2 2 2 2 2 2 2 2 2 2 2 2 2 2 2 2 2 2 2 2 2 2 2 2 ~ ~ 2 2 2 2 2 2 2 3 3 3 2 2 2 2 2 2 3 3 3 3 3 3 3 3 1 1 1 1 1 1 1 1 2 2 2 2 2 2
3 3 3 3 3 3 3 2 2 2 2 2 2 2 2 2 2 2 2 2 2 2 2 2 2 2 2 2 2 2 2 2 2 2 2 2 2 2 2 2 ~ ~ ~ 2 2 2 2 2 3 3 3 3 3 3 3 3 3 3 3 3 4 1 1 1 1 1 1 3 3 3 2 2 2 2 2 2 2 2 2 2
3 3 3 3 3 3 3 2 2 2 2 2 2 2 2 2 2 2 2 2 2 2 2 2 2 2 2 2 2 2 2 2 2 2 2 2 2 2 2 2 ~ ~ ~ 2 2 2 3 3 3 3 3 3 3 3 3 3 3 3 1 1 1 1 1 4 4 4 4 3 3 3 3 2 2 2 2 2 2 2 2 2
3 3 1 1 4 3 3 2 2 2 2 2 2 2 2 2 2 2 2 2 2 2 2 2 2 2 2 2 2 2 2 2 2 2 2 2 2 2 2 2 2 ~ ~ 2 2 3 3 3 3 3 3 3 3 4 4 1 1 1 1 4 4 1 1 4 4 4 4 4 3 3 3 2 2 2 2 2 2 2 2 2
3 3 4 1 1 1 3 2 2 2 2 2 2 2 2 2 2 2 2 2 2 2 2 2 2 2 2 2 2 2 2 2 2 2 2 2 2 2 2 2 2 ~ ~ 2 2 3 3 3 3 3 3 4 4 1 1 1 4 4 4 4 4 1 4 4 4 4 4 4 3 3 3 2 2 2 2 2 2 2 2 2
4 4 4 4 4 1 1 1 2 2 2 2 2 2 2 2 2 2 2 2 2 2 2 2 2 2 2 2 2 2 2 2 2 2 2 2 2 2 2 2 2 ~ ~ 2 3 3 3 3 3 3 1 1 1 1 4 4 4 4 4 4 4 1 4 4 4 4 4 4 3 3 3 3 2 2 2 2 2 2 2 2
6 6 6 4 4 3 3 1 1 1 2 2 2 2 2 2 2 2 2 2 2 2 2 2 2 2 2 2 2 2 2 2 2 2 2 2 2 2 2 2 2 ~ ~ 3 3 3 4 1 1 1 1 4 4 4 4 4 4 4 4 6 1 1 4 4 4 4 4 4 4 3 3 3 2 2 2 2 2 2 2 2
6 6 6 4 4 3 3 2 2 1 1 2 2 2 2 2 2 2 2 2 2 2 2 2 2 2 1 1 1 1 1 1 1 1 1 1 1 1 1 1 1 1 1 1 1 1 1 1 4 4 4 4 4 4 4 4 4 4 6 6 1 6 4 4 4 4 4 4 4 4 3 3 3 2 2 2 2 2 2 2
6 6 6 4 4 3 3 2 2 2 1 1 1 2 2 2 2 2 2 2 2 2 1 1 1 1 1 2 2 2 2 2 2 2 2 2 2 2 2 2 ~ ~ ~ 3 3 4 4 4 4 4 4 4 4 4 4 4 4 4 6 6 1 6 6 4 4 4 4 4 4 4 3 3 3 2 2 2 2 2 2 2
6 6 6 4 3 3 3 2 2 2 2 2 1 1 1 2 2 1 1 1 1 1 1 2 2 2 2 2 2 2 2 2 2 2 2 2 2 2 2 2 ~ ~ 2 3 3 3 4 4 3 3 3 4 4 4 4 4 4 4 4 1 1 6 4 4 4 4 4 4 4 4 4 3 3 2 2 2 2 2 2 2
4 4 4 4 3 3 3 2 2 2 2 2 2 2 1 1 1 1 2 2 2 2 2 2 2 2 2 2 2 2 2 2 2 2 2 2 2 2 2 ~ ~ ~ 2 3 3 3 3 3 3 3 3 3 ^ ^ ^ ^ ^ ^ 4 1 4 4 4 4 4 4 4 4 4 4 4 3 3 2 2 2 2 2 2 2
3 3 3 3 3 3 3 2 2 2 2 2 2 2 2 1 2 2 2 2 2 2 2 2 2 2 2 2 2 2 2 2 2 2 2 2 2 2 ~ ~ ~ 2 2 2 3 3 3 3 3 3 ^ ^ ^ ^ ^ ^ ^ ^ 3 1 4 4 3 3 3 3 3 4 4 4 4 3 3 2 2 2 2 2 2 2
3 3 3 3 3 3 3 2 2 2 2 2 2 2 1 1 2 2 2 2 2 2 2 2 2 2 2 2 2 2 2 2 2 2 2 2 2 2 ~ ~ 2 2 2 2 2 3 3 3 3 ^ ^ ^ ^ ^ ^ ^ ^ ^ 3 1 3 ^ 3 3 3 3 3 3 4 4 4 3 3 2 2 2 2 2 2 2
2 2 2 3 3 3 2 2 2 2 2 2 2 2 1 2 2 2 2 2 2 2 2 2 2 2 2 2 2 2 2 2 2 2 2 2 2 ~ ~ ~ 2 2 2 2 2 2 3 ^ ^ ^ ^ ^ ^ 2 2 2 2 2 3 1 3 ^ ^ 3 3 3 3 3 4 4 4 4 3 2 2 2 2 2 2 2
2 2 2 2 2 2 2 2 2 2 2 2 2 2 1 2 2 2 2 2 2 2 2 2 2 2 2 2 2 2 2 2 2 2 2 2 ~ ~ ~ 2 2 2 2 2 2 2 2 ^ ^ ^ 2 2 2 2 2 2 2 2 3 1 3 3 ^ ^ ^ ^ 3 4 4 4 4 3 3 2 2 2 2 2 2 2
2 2 2 2 2 2 2 2 2 2 2 2 2 2 1 2 2 2 2 2 2 2 2 2 2 2 2 2 2 2 2 2 2 2 2 ~ ~ ~ 2 2 2 2 2 2 2 2 2 ^ 2 2 2 2 2 2 2 2 2 2 3 1 3 4 4 ^ ^ ^ ^ ^ 4 4 3 3 3 2 2 2 2 2 2 2
2 2 2 2 2 2 2 2 2 2 2 2 2 2 1 2 2 2 2 2 2 2 2 2 2 2 2 2 2 2 2 2 2 2 ~ ~ ~ 2 2 2 2 2 2 2 2 2 2 2 2 2 2 2 2 2 2 2 2 3 3 1 4 4 4 4 4 ^ ^ ^ ^ ^ ^ ^ 2 2 2 2 2 2 2 2
2 2 2 2 2 2 2 2 2 2 2 2 2 1 1 2 2 2 2 2 2 2 2 2 2 2 2 2 2 2 2 2 2 ~ ~ ~ 2 2 2 2 2 2 2 2 2 2 2 2 2 2 2 2 2 2 2 2 2 3 3 1 4 6 4 4 4 4 ^ ^ ^ ^ ^ ^ 2 2 2 2 2 2 2 2
2 2 2 2 2 2 2 2 2 2 2 2 2 1 2 2 2 2 2 2 2 2 2 2 2 2 2 2 2 2 2 2 ~ ~ ~ 2 2 2 2 2 2 2 2 2 2 2 2 2 2 2 2 2 2 2 2 2 2 3 3 1 6 6 6 4 4 4 4 3 ^ ^ ^ ^ 2 2 2 2 2 2 2 2
2 2 2 2 2 2 2 2 2 2 2 2 2 1 2 2 2 2 2 2 2 2 2 2 2 2 2 2 2 2 2 ~ ~ ~ 2 2 2 2 2 2 2 2 2 2 2 2 2 2 2 2 2 2 2 2 2 2 2 3 3 1 6 6 6 4 4 4 4 3 3 3 3 2 2 2 2 2 2 2 2 2
2 2 2 2 2 2 2 2 2 2 2 2 2 1 1 2 2 2 2 2 2 2 2 2 2 2 2 2 2 2 ~ ~ ~ 2 2 2 2 2 2 2 2 2 2 2 2 2 2 2 2 2 2 2 2 2 2 2 3 3 3 1 4 6 4 4 4 3 3 3 3 3 2 2 2 2 2 2 2 2 2 2
2 2 2 2 2 2 2 2 2 2 2 2 2 2 1 1 1 2 2 2 2 2 2 2 2 2 2 2 2 ~ ~ ~ 2 2 2 2 2 2 2 2 2 2 2 2 2 2 2 2 2 2 2 2 2 2 2 2 3 3 3 1 4 4 4 4 3 3 3 3 3 3 2 2 2 2 2 2 2 2 2 2
2 2 2 2 2 2 2 2 2 2 2 2 2 2 2 2 1 1 1 2 2 2 2 2 2 2 2 2 ~ ~ ~ 2 2 2 2 2 2 2 2 2 2 2 2 2 2 2 2 2 2 2 2 2 2 2 2 3 3 3 3 1 4 4 4 3 3 3 3 3 3 2 2 2 2 2 2 2 2 2 2 2
2 2 2 2 2 2 2 2 2 2 2 2 2 2 2 2 2 2 1 1 2 2 2 2 2 2 2 2 ~ ~ 2 2 2 2 2 2 2 2 2 2 2 2 2 2 2 2 2 2 2 2 2 2 2 2 2 3 3 3 1 1 4 4 4 3 3 3 3 3 3 2 2 2 2 2 2 2 2 2 2 2
2 2 2 2 2 2 2 2 2 2 2 2 2 2 2 2 2 2 2 1 1 1 2 2 2 2 2 ~ ~ 2 2 2 2 2 2 2 2 2 2 2 2 2 2 2 2 2 2 2 2 2 2 2 2 2 2 3 3 1 1 3 4 4 3 3 3 3 3 3 3 2 2 2 2 2 2 2 2 2 2 2
2 2 2 2 2 2 2 2 2 2 2 2 2 2 2 2 2 2 2 2 2 1 1 1 1 1 1 1 1 1 2 2 2 2 2 2 2 2 2 2 2 2 2 2 2 2 2 2 2 2 2 2 2 2 2 2 1 1 3 3 3 3 3 3 3 3 3 3 3 2 2 2 2 2 2 2 2 2 2 3
2 2 2 2 2 2 2 2 2 2 2 2 2 2 2 2 2 2 2 2 2 2 2 2 2 ~ ~ ~ 2 1 1 1 1 1 1 1 1 1 1 2 2 2 2 2 2 2 2 2 2 2 2 2 2 2 2 1 1 2 2 2 2 3 3 3 3 3 3 3 3 2 2 2 2 2 2 2 2 3 3 3
2 2 2 2 2 2 2 2 2 2 2 2 2 2 2 2 2 2 2 2 2 2 2 2 2 ~ ~ 2 2 2 2 2 2 2 2 2 2 2 1 1 1 1 2 2 2 2 2 2 2 2 2 2 2 1 1 1 2 2 2 2 2 2 3 3 3 3 3 3 3 2 2 2 2 2 2 2 2 3 3 4
2 2 2 2 2 2 2 2 2 2 2 2 2 2 2 2 2 2 2 2 2 2 2 2 ~ ~ ~ 2 2 2 2 2 2 2 2 2 2 2 2 2 2 1 1 1 1 1 2 2 2 2 3 3 1 1 2 2 2 2 2 2 2 2 2 3 3 3 3 3 3 2 2 2 2 2 2 2 2 3 4 4
2 2 2 2 2 2 2 2 2 2 2 2 2 2 2 2 2 2 2 2 2 2 2 2 ~ ~ ~ 2 2 2 2 2 2 2 2 2 2 2 2 2 2 2 2 2 2 1 1 1 1 3 3 1 1 2 2 2 2 2 2 2 2 2 2 3 3 3 3 3 3 2 2 3 3 2 2 3 3 3 4 4
2 2 2 2 2 2 2 2 2 2 2 2 2 2 2 2 2 2 2 2 2 2 2 2 ~ ~ 2 2 2 2 2 2 2 2 2 2 2 2 2 2 2 2 2 2 2 2 2 2 1 1 1 1 3 2 2 2 2 2 2 2 2 2 2 3 3 3 3 3 3 3 3 3 3 3 3 3 3 4 4 4
2 2 2 2 2 2 2 2 2 2 2 2 2 2 2 2 2 2 2 2 2 2 ~ ~ ~ ~ ~ ~ 2 2 2 2 2 2 2 2 2 2 2 2 2 2 2 2 2 2 2 2 3 3 1 3 3 3 2 2 2 2 2 2 2 2 2 3 3 3 3 3 3 3 3 3 3 3 3 3 3 4 4 4
3 3 2 2 2 2 2 2 2 2 2 2 2 ~ ~ ~ ~ ~ ~ ~ ~ ~ ~ ~ ~ ~ ~ ~ ~ 2 2 2 2 2 2 2 2 2 2 2 2 2 2 2 2 2 2 2 3 3 1 3 3 3 2 2 2 2 2 2 2 2 2 3 3 3 3 3 3 ^ ^ ^ ^ ^ 3 3 3 4 4 4
3 3 3 2 2 2 2 2 2 2 2 ~ ~ ~ ~ ~ ~ ~ ~ ~ ~ ~ ~ ~ ~ ~ ~ ~ ~ ~ 2 2 2 2 2 2 2 2 2 2 2 2 2 2 2 2 2 2 3 3 1 1 3 3 3 2 2 2 2 2 2 2 2 3 3 3 3 ^ ^ ^ ^ ^ ^ ^ ^ ^ 3 4 4 4
3 3 3 2 2 2 2 2 2 2 2 ~ ~ ~ ~ ~ ~ ~ ~ ~ ~ ~ ~ ~ ~ ~ ~ ~ ~ ~ ~ ~ 2 2 2 2 2 2 2 2 2 2 2 2 2 2 2 2 3 3 3 1 3 3 3 3 3 2 2 2 2 2 2 3 3 3 3 ^ 3 3 3 3 3 3 3 ^ ^ 3 4 4
3 3 3 2 2 2 2 2 2 2 2 ~ ~ ~ ~ ~ ~ ~ ~ ~ ~ ~ ~ ~ ~ ~ ~ ~ ~ ~ ~ ~ ~ ~ 2 2 2 2 2 2 2 2 2 2 2 2 2 2 3 3 3 1 3 3 3 3 3 3 3 2 2 2 2 2 3 3 ^ ^ 3 3 3 3 3 3 3 ^ ^ 3 3 4
3 3 3 3 2 2 2 2 2 2 ~ ~ ~ ~ ~ ~ ~ ~ ~ ~ ~ ~ ~ ~ ~ ~ ~ ~ ~ ~ ~ ~ ~ ~ 2 2 2 2 2 2 2 2 2 2 2 2 2 2 3 3 3 1 3 3 4 4 4 3 3 3 3 3 2 2 2 2 ^ ^ 3 3 3 3 3 3 3 3 ^ 3 3 3
3 3 3 3 2 2 2 2 2 2 ~ ~ ~ ~ ~ ~ ~ ~ ~ 2 2 2 ~ ~ ~ ~ ~ ~ ~ ~ ~ ~ ~ ~ ~ 2 2 2 2 2 3 3 3 2 2 2 3 3 3 3 3 1 3 4 4 4 4 4 3 3 3 3 2 2 2 2 ^ ^ 3 3 4 3 3 3 2 ^ ^ 3 3 3
3 3 3 3 3 3 3 3 3 2 ~ ~ ~ ~ ~ ~ ~ 3 2 2 2 2 2 2 ~ ~ ~ ~ ~ ~ ~ ~ ~ ~ ~ 2 2 2 2 3 3 3 3 3 3 3 3 3 3 3 3 1 3 4 4 6 4 4 4 3 3 3 2 2 2 2 ^ ^ 3 3 4 3 3 3 2 ^ ^ 2 3 3
3 3 3 3 3 3 3 3 3 ~ ~ ~ ~ ~ ~ ~ ~ 3 3 2 2 2 2 2 ~ ~ ~ ~ ~ ~ ~ ~ ~ ~ ~ 2 2 2 3 3 3 3 3 3 3 3 3 3 3 3 3 1 3 4 6 6 6 4 4 3 3 3 3 2 2 2 2 ^ ^ ^ ^ 3 ^ ^ ^ ^ 2 2 3 3
3 3 3 3 3 3 3 3 ~ ~ ~ ~ ~ ~ ~ ~ ~ 3 3 2 2 2 2 2 ~ ~ ~ ~ ~ ~ ~ ~ ~ ~ ~ ~ 2 3 3 3 4 4 4 4 4 4 4 3 3 3 3 1 1 4 6 6 4 4 4 4 4 3 3 2 2 2 2 2 ^ ^ ^ ^ ^ ^ ^ 2 2 2 3 3
3 3 3 3 3 3 3 3 ~ ~ ~ ~ ~ ~ ~ ~ ~ ~ ~ 2 2 2 ~ ~ ~ ~ ~ ~ ~ ~ ~ ~ ~ ~ ~ ~ 3 3 3 3 3 4 4 4 4 6 4 4 3 3 3 3 1 4 4 6 4 4 4 4 4 3 3 2 2 2 2 2 2 3 3 3 3 2 2 2 2 3 3 3
3 3 3 3 3 4 4 3 ~ ~ ~ ~ ~ ~ ~ ~ ~ ~ ~ ~ ~ ~ ~ ~ ~ ~ ~ ~ ~ ~ ~ ~ ~ ~ ~ ~ 4 4 4 4 3 4 4 4 6 6 6 4 4 3 3 3 1 4 4 4 4 4 4 4 4 4 3 2 2 2 2 2 2 2 2 2 2 2 3 3 3 3 3 3
3 3 3 3 3 4 4 3 3 ~ ~ ~ ~ ~ ~ ~ ~ ~ ~ ~ ~ ~ ~ ~ ~ ~ ~ ~ ~ ~ ~ ~ ~ ~ ~ ~ 6 4 4 4 4 4 4 6 6 6 6 6 4 3 3 3 3 4 4 4 4 4 4 4 4 4 3 3 2 2 2 2 2 2 2 2 2 2 3 3 3 3 3 4
3 3 3 3 3 3 4 3 3 3 ~ ~ ~ ~ ~ ~ ~ ~ ~ ~ ~ ~ ~ ~ ~ ~ ~ ~ ~ ~ ~ ~ ~ ~ ~ ~ ~ 6 4 4 4 4 4 6 6 6 6 6 4 3 3 3 4 4 4 4 4 4 4 4 4 4 3 3 2 2 2 2 2 2 2 2 2 2 2 2 2 3 3 3

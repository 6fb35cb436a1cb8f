[1a] square (1 + 2)
-> (1 + 2) * (1 + 2)
-> 3 * (1 + 2)
-> 3 * 3
-> 9

[2]
= 2 * fact 1
= 2

[3] I couldn't find this one.

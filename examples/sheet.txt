# Week 3
[1a] name 4: square (1 + 2)
[2] value 6 brief: fact 2

# Some definitions to try.
square x = x * x
first a b = a
twice f x = f (f x)
loop = loop

fact n =
  if n == 0 then 1
  else n * fact (n - 1)

# Notes

## Open questions
- SPEC.md gives no syntax. This one is close to Haskell's, with `\x. body` for a function.
- Is a call of `f x y = …` one step, or an unfolding and then a step for each argument? It's one
  step here, as most courses write it. A course that wants the other can define `f = \x y. …`.

## Rules that must always hold
1. Substitution never captures a free variable.
2. Expressions that differ only in their bound names count as equal, and no others do.
3. Each step rewrites exactly the place that the chosen order requires, and that's the part marked.
4. Every printed expression reads back in as the same expression.
5. A student's right step is never called wrong, and the first wrong one is never passed over.
6. Orders that finish with a number finish with the same number.

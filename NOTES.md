# Notes

## Open questions about the spec
- Should converters be written while some matches are still too close to call, or refused? They
  are, with those fields unfilled, and the command exits with 1 so that a build can stop.
- Is it "losing data" to turn an absent value into a zero? It's taken to be, so `*T` to `T` is
  refused until a hint says what absence means.

## What must always hold
1. Every field of my new structs is filled exactly once, or the report lists it as unfilled.
2. When two matches are equally good, the tool never picks one for me.
3. An integer is never narrowed without a check, on a 32-bit or a 64-bit machine, and no other
   conversion that could lose data is written unless I ask for it.
4. Every field of my old structs is read, or the report lists it as dropped.
5. The code that's written passes type checking.
6. A file that I wrote by hand is never overwritten.

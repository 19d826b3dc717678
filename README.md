# invconv
Pairs the fields of two families of Go structs, and writes the functions that convert one to the
other. SPEC.md describes it.

# labmaker

Derives student copies of binary network lab files. SPEC.md says what it's for, and NOTES.md lists
the rules that it has to keep.

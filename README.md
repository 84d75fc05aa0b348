# completions

A Stet package that returns the best few completions of a prefix, without visiting the others.
SPEC.md says what it's for, and NOTES.md lists its rules.

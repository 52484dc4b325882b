# crystal

A library that grows a crystal by pushing its flat faces outward, for a Rust program to draw.
SPEC.md says what it's for, and NOTES.md has the rules that it keeps.

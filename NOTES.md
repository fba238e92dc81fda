# Notes

## Open questions
SPEC.md is a short brief, so these were decided without the owner.

- **Who has to check: a function or its callers?** Any function that outside code may call has to check for itself, since it may be given a record of any length. That's one that is exported, is used as a value, may be called through an interface, calls itself, or is never called. Every other function is a helper, and its callers may check for it.
- **Are the decoders built for 64 bits?** It's assumed that they are. Where `int` has 32 bits, `int(aUint32)` can be negative, and that isn't reported.

## Rules that must always hold
1. A read is called safe only if the checks on every path to it guarantee enough bytes.
2. Dropping bytes from the front of a slice lowers its known length by exactly that many.
3. A size read from the record is never trusted unchecked, even where arithmetic on it wraps around.
4. What a helper needs is never lost: a caller covers it, or it's reported.
5. Adding the suggested check protects its whole run of reads.
6. Code that couldn't be read is never reported as clean.

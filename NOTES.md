# Notes

## Open questions
- SPEC.md gives no target for queueing. It's 25 ms unless the operator sets another. What can the
  payments really bear?
- SPEC.md doesn't say who may send or look. Senders share one key, and each operator has a token.
  Pieces are signed but not encrypted, so either the line or the archives have to be.

## Rules that must always hold
1. The total allowance never grows while measured queueing is above the target, even for a late
   archive.
2. A constant difference between clocks never changes a decision.
3. Senders' shares always add up to no more than the total.
4. When payments need the line, the archives give it up, and they take it back afterward.
5. An archive that's reported as stored is on disk, whole and byte for byte, and is never replaced.
6. A piece that's damaged or forged changes nothing.

# Notes

## Open questions
- SPEC.md doesn't say what the phone runs. The program is written as plain text that needs only whole numbers of any size, so that an app in any language can evaluate it. Does the lender's app want source code in its own language instead?
- SPEC.md gives no format for a network, so this project has its own. Do the agronomists already keep theirs in another, such as BIF?

## Rules that must always hold
1. The compiled program gives exactly the chance that my tables define, whatever was observed.
2. A factor that I didn't observe is summed over all of its states, and never assumed absent.
3. Observations that can't happen together are reported as impossible, and no others are.
4. A table is refused if any of its rows doesn't total exactly one.
5. The phone gets one fixed list of additions and multiplications, and needs nothing else to answer.

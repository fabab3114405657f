# Notes

## Open questions
- SPEC.md doesn't say what the phone runs. The program is written as plain text that needs only whole numbers of any size, so that an app in any language can evaluate it. Does the lender's app want source code in its own language instead?
- SPEC.md gives no format for a network, so this project has its own. Do the agronomists already keep theirs in another, such as BIF?

## Rules that must always hold
1. The compiled program gives exactly the chance that my tables define, whatever was observed.
2. A factor that I didn't observe is summed over all of its states, and never assumed absent.
3. Observations that can't happen together are reported as impossible, and no others are.
4. A table is refused if any of its rows doesn't total exactly one.
5. The phone gets one fixed list of additions and multiplications, and needs nothing else to answer.

## Other rules that a user would notice
- Any factor may be observed, even the one that's asked about. Observing one factor in two different states is impossible.
- An observation of an unknown factor or state is refused, and isn't taken as unobserved.
- To observe a factor whose name begins with `-`, put `--` before the observations. Without it, the command is refused.
- An impossible sample case is reported, and `compile` still succeeds.
- A name is one word, with no `:`, `=`, `,`, `#` or control character. Upper and lower case differ.
- A refused file's first mistake is reported, with its line. Both kinds of file are UTF-8, and that's checked first.
- A percentage is rounded to a tenth, with ties going to even. Only a certainty is shown as 0.0% or 100.0%, and a near one as <0.1% or >99.9%.
- A program is saved whole or not at all, and never over its own network. A refused network leaves the earlier program in place.
- If the program is saved to standard output, the report goes to standard error.
- `run` refuses a program that's cut short or malformed, but there's no checksum, so it can't notice a changed digit.

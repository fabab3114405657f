# Notes

## Open questions
None.

## Rules that must always hold
1. A program just as `compile` saved it is always accepted, and gives exactly the chances that my tables define, whatever was observed. That holds for lists and forecasts too, as README.md defines them, and for any order of words.
2. The phone gets one fixed list of additions and multiplications, and needs nothing else to answer.
3. A factor that I didn't observe is summed over all of its states, and never assumed absent.
4. A word that says nothing new changes no answer. That's one that says a factor wasn't observed, lists all of its states, or forecasts its usual chances.
5. A forecast that's given alone, and isn't impossible, leaves its factor with exactly the forecast's chances.
6. Observations and forecasts that can't happen together are reported as impossible, and no others are. A forecast can't happen if it gives some chance to a state whose usual chance is 0.
7. A misspelled factor or state is refused, and never taken as unobserved.
8. A table is refused if any of its rows doesn't total exactly one.
9. A network never compiles without a warning if it has a state called `unknown`, however it's capitalized.
10. The chosen order never makes more table entries than the order in which I declared my factors.
11. The number of bytes that's reported is the size of the file that's saved.
12. A saved program with any one byte changed, or cut short anywhere, never gives an answer.

## Other rules that a user would notice
- Observing one factor in two different states is impossible, and isn't refused as a mistake.
- A word with a `:` anywhere after its `=` is read as a forecast, and never as a list.
- Warnings about states come in the order that they're declared, and before any size warning. If a factor has both `unknown` and `Unknown`, each gets one, and both say that the word observes `unknown`.
- The first word with a mistake is the one reported, and a refusal comes before "impossible". A forecast that leaves states out names them all, whatever its total.
- A case's heading shows its words as they were written, with one space between them, even if every one is unknown.
- To observe a factor whose name begins with `-`, put `--` before the observations. Without it, the command is refused.
- An impossible sample case is reported, and `compile` still succeeds.
- A name is one word, with no `:`, `=`, `,`, `#` or control character. Names are compared byte for byte, so upper and lower case differ, and a no-break space is part of a name.
- A `#` anywhere begins a comment, even inside a word or a case's name. It runs to the LF, past any form feed or other rare separator.
- A refused file's first mistake is reported, with its line, counted by LFs. Both kinds of file are UTF-8, and that's checked first. A network is checked next for a lone carriage return, ahead of any other mistake.
- A percentage is rounded to a tenth, with ties going to even. Only a certainty is shown as 0.0% or 100.0%, and a near one as <0.1% or >99.9%.
- A year of days, with ten states each and a forecast each month, is answered in under 400 MB, by `run` and as a sample case.
- A program is saved whole or not at all, and never over its own network. A refused network leaves the earlier program in place.
- If the program is saved to standard output, the report goes to standard error.
- `run` checks a program's first line, then its last line and checksum, and then the lines between. So damage to the first line is reported as not being a program, or as an older one to compile again.
- A program with no finished line that begins with `end` and a space is "incomplete". One with a wrong checksum, or with anything else in or after that line, is "damaged".

# Reviews

## 2027-01-09, at 47fcbd2

**No bug found.** All of this was tried on the built tool:

- **Answers.** 2,000 random networks with 12,000 cases, both as sample cases and through `run`,
  against a new model that visits every combination. They mixed lists, forecasts and `unknown`, with
  zeros, one-state factors, shuffled rows, names such as `given`, `end` and `--help`, tabs, CR LF and
  a byte order mark. Every fraction, percentage, heading and exit code matched.
- **Words and networks.** The ticket's near misses and others, such as `pests=unknown,unknown` and a
  space or a CR after `unknown`, were refused. So were a doubled network and a case that's wrapped
  over two lines. Maize was cut at every byte: it's refused until its `ask` line is whole, and after
  that it can only lose cases or a case's last words, as the headings show.
- **Saved programs.** Maize's, cut at every byte, with each byte changed, doubled, and with CR LF,
  never answered. Saving over the network through a link was refused, and piping `compile` into
  `run` worked. Of 60 compiles that were sent a kill at a random time, each left the old program or
  the new one. 7,386 runs during competing saves all answered.
- **Size.** A factor with 5,000 effects, 16 causes or 20,000 states, a tree of 5,000 factors, and a
  forecast over 1,450 wards each took under 5 s. A chain of 20,000 with every factor unknown is
  answered in 1.1 s. A grid of 20 by 20 gives its warning, and was stopped after 15 s.

### For the owner to decide

These are gaps that README.md or NOTES.md already names, and that could hurt a user. Worst first.

1. **A ticked "unknown" box is taken as an observation, if the factor has a state of that name.**
   It's the open question in NOTES.md.

       factor variety: local hybrid unknown
         1/2 1/4 1/4
       factor yield given variety: poor good
         local:   0.4 0.6
         hybrid:  0.3 0.7
         unknown: 0.7 0.3
       ask yield

   `variety=unknown` gives a poor harvest 70.0%, and leaving the word out gives 45.0%.
   `variety=local variety=unknown` is "impossible". Neither `compile` nor `run` warns. For such a
   factor, that goes against the ticket's "any factor" and its first "must hold", which is rule 12
   in NOTES.md. But the other reading would change the answers of programs in the field. Should
   `compile` warn about such a state, or refuse it? The reverse happens with a state called
   `Unknown`: `variety=unknown` is then taken as unobserved, and not refused as a misspelling.
2. **Many forecasts can take more memory than a phone has, even for a small program.** A chain of
   365 days, with 10 states each and rows of counts such as `57/1043`, compiles to 3 MB with no
   warning, and is answered in 0.1 s and 145 MB. With 12 forecasts, one a month, it takes 29 s and
   4.8 GB. With 30, it was stopped after 100 s, at 12 GB. With rows of decimals, 12 forecasts take
   1.4 s and 640 MB. This isn't counted as a bug, since the exact answer for 12 is itself 8.7 MB
   long. But the size line gives no hint of it. Is README.md's "Size" warning enough?

Also seen, and already settled by the owner: a table of 4,350 rows of counts made a program of 292 MB
with no warning, and text after U+2028 in a comment stays part of the comment.

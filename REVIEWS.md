# Reviews

## 2027-01-09, at 47fcbd2

**No bug found.** All of this was tried on the built tool:

- **Answers.** 2,000 random networks with 12,000 cases, both as sample cases and through `run`,
  against a new model that visits every combination. They mixed lists, forecasts and `unknown`, with
  zeros, one-state factors, shuffled rows, names such as `given`, `end` and `--help`, tabs, CR LF and
  a byte order mark. Every fraction, percentage, heading and exit code matched.
- **Words and networks.** The ticket's near misses and others, such as `pests=unknown,unknown` and a
  space or a CR after `unknown`, were refused. So were a doubled network and a case that's wrapped
  over two lines. Maize was cut at every byte: it's refused until its `ask` line is whole, and after
  that it can only lose cases or a case's last words, as the headings show.
- **Saved programs.** Maize's, cut at every byte, with each byte changed, doubled, and with CR LF,
  never answered. Saving over the network through a link was refused, and piping `compile` into
  `run` worked. Of 60 compiles that were sent a kill at a random time, each left the old program or
  the new one. 7,386 runs during competing saves all answered.
- **Size.** A factor with 5,000 effects, 16 causes or 20,000 states, a tree of 5,000 factors, and a
  forecast over 1,450 wards each took under 5 s. A chain of 20,000 with every factor unknown is
  answered in 1.1 s. A grid of 20 by 20 gives its warning, and was stopped after 15 s.

### For the owner to decide

These are gaps that README.md or NOTES.md already names, and that could hurt a user. Worst first.

1. **A ticked "unknown" box is taken as an observation, if the factor has a state of that name.**
   It's the open question in NOTES.md.

       factor variety: local hybrid unknown
         1/2 1/4 1/4
       factor yield given variety: poor good
         local:   0.4 0.6
         hybrid:  0.3 0.7
         unknown: 0.7 0.3
       ask yield

   `variety=unknown` gives a poor harvest 70.0%, and leaving the word out gives 45.0%.
   `variety=local variety=unknown` is "impossible". Neither `compile` nor `run` warns. For such a
   factor, that goes against the ticket's "any factor" and its first "must hold", which is rule 12
   in NOTES.md. But the other reading would change the answers of programs in the field. Should
   `compile` warn about such a state, or refuse it? The reverse happens with a state called
   `Unknown`: `variety=unknown` is then taken as unobserved, and not refused as a misspelling.
2. **Many forecasts can take more memory than a phone has, even for a small program.** A chain of
   365 days, with 10 states each and rows of counts such as `57/1043`, compiles to 3 MB with no
   warning, and is answered in 0.1 s and 145 MB. With 12 forecasts, one a month, it takes 29 s and
   4.8 GB. With 30, it was stopped after 100 s, at 12 GB. With rows of decimals, 12 forecasts take
   1.4 s and 640 MB. This isn't counted as a bug, since the exact answer for 12 is itself 8.7 MB
   long. But the size line gives no hint of it. Is README.md's "Size" warning enough?

Also seen, and already settled by the owner: a table of 4,350 rows of counts made a program of 292 MB
with no warning, and text after U+2028 in a comment stays part of the comment.

## 2027-01-09, at 18984f0

A second look, where the review above didn't go. **One bug found,** and no wrong answer.

### Bug: a model that repeats each week compiles to 1.3 GB, where 9 MB would do

**Input.** Nine yes-or-no factors a week, each caused by its own state the week before, and by at
most two others in the same week. For 26 weeks, that's 234 factors, and no table has over 8 rows.
Save this as weeks.py, and run `python3 weeks.py 26 > weeks.network` and then
`croprisk compile weeks.network`.

    import itertools, sys
    same_week = dict(a="", b="a", c="ab", d="cb", e="d", f="dc", g="c", h="c", i="d")
    weeks = range(int(sys.argv[1]))
    for week in weeks:
        for name, others in same_week.items():
            causes = [f"{other}{week}" for other in others] + [f"{name}{week - 1}"] * (week > 0)
            print(f"factor {name}{week}", *(["given", *causes] if causes else []), ": no yes")
            for at, label in enumerate(itertools.product(["no", "yes"], repeat=len(causes))):
                print(" ", *label, f": {90 - 11 * at}% {10 + 11 * at}%")
    print(f"ask i{weeks[-1]}\ncase none:")

A second input is one yes-or-no factor a month, caused by the month before and by the same month a
year before, with the last month asked about.

**The right answer** is a program of megabytes, in about a second. SPEC.md asks for "a carefully
chosen order" and a program that a phone can evaluate, and simply eliminating the factors in the
order that the file declares them gives one. I measured that with a scratch copy of the tool, changed
only to use that order. For 26 weeks, both gave the same answer.

**What the program did:**

| Network | As committed | In the file's order |
|-|-|-|
| 26 weeks | 39,543,046 steps, **1.3 GB**, in 30 s and 6 GB of memory | 346,150 steps, 9.3 MB, in 0.1 s |
| 40 weeks | **No program.** Stopped after 89 s, at 17 GB of memory | 541,226 steps, 15 MB, in 0.2 s |
| 144 months | 73,686,275 steps, **2.3 GB**, in 62 s and 8 GB of memory | 1,537,443 steps, 44 MB, in 0.9 s |
| 180 months | **No program.** Stopped after 114 s, at 18 GB of memory | 1,980,171 steps, 58 MB, in 1.0 s |

It does warn that the program may be too large for a phone, and README.md says that the order "may
not be the best there is". I count it all the same. The weekly program is over 100 times larger than
with no choice of order at all, and needn't get a warning. The agronomist can't set the
order, and declaring the model factor by factor, and not week by week, gave as many steps.

I searched for these, and the weekly model is the worst of 125 drawn ones, with 8 to 10 factors a
week. But the chosen order's tables had more entries than the file order's in all 125: five times as
many at the median, and over ten times in 20. A hand-written model with five factors a week was
fine, and so were separate chains with one shared sign.

### Also tried, and nothing found

- **Editing slips.** 8,000 copies of maize, with lines or words dropped, doubled, moved, joined or
  indented, and with stray marks and odd spaces, against a new reader and model. Both refused the
  same 6,103. For the rest, every answer matched, and the size line matched the saved file.
- **Malformed programs with a right checksum.** Of 4,000, each was refused or answered, with no crash.
- **Percentages.** Every tenth and every tie from 0 to 100%, and 10^-40 to each side. The report of
  1.7 MB, with names outside ASCII, was the same on standard error as on standard output.
- **The command line and saving.** Misplaced `--` and options, and empty, joined or non-UTF-8 words.
  Saving to a hard link to the network, a dangling or looping link, a named pipe, a folder and a name
  of 255 bytes. A full or closed standard output gives exit code 2. A save that hit the file size
  limit left the old program whole, and a replaced file keeps its permissions.
- **Size.** 100,000 cases with forecasts, a forecast for each of 52 weeks, one over 1,450 wards that
  depend on 47 counties, and a table of 8,000 rows beside a chain of 5,000 each took under 2 s.

The two questions for the owner in the review above are still open.

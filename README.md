# croprisk

croprisk is for a farm lender whose field officers estimate the chance of a poor harvest, in places
where a phone has no signal.

- An **agronomist** writes a *network*. It names the *factors* that matter, such as rainfall, soil,
  pests and yield, and the *states* that each can be in. For each factor, a table gives the chance
  of each state, depending on that factor's causes. This is known as a Bayesian network.
- croprisk compiles the network into a *program*, which is a fixed list of additions and
  multiplications.
- An **app's author** puts that program on the phones. It needs nothing else to answer.
- A **field officer** enters what's known about a field, and gets the chance of each kind of harvest
  as an exact fraction. Whatever wasn't observed is summed over, and never assumed absent.

## Trying it

You need the Stet toolchain. From this folder, build the command and compile the example, which is a
network for maize:

    stet build -o tmp/croprisk
    tmp/croprisk compile examples/maize.network -o tmp/maize.program

That saves the program as tmp/maize.program, and prints a report, which begins like this:

    Order (fewest new links): leaves soil rainfall moisture pests
    Size: 146 steps (16 inputs, 16 constants, 38 additions, 76 multiplications), 2,665 bytes

    Case nothing known: nothing observed
      yield=poor   32.1%  241/750
      yield=fair   31.9%  6131/19200
      yield=good   35.9%  11499/32000

To get to the yield, `compile` *eliminates* the other factors one at a time, by adding up the
chances over each one's states. The first line gives the order in which it did so, which affects the
program's size but never its answers. The second line gives that size. The rest are the answers to
the sample cases in the network's file. Without `-o`, you get the report and nothing is saved.

`run` answers from the saved program alone, as a phone would. Ask it about a dry year on sandy soil:

    tmp/croprisk run tmp/maize.program rainfall=low soil=sandy

It prints:

    yield=poor   66.0%  33/50
    yield=fair   26.5%  2123/8000
    yield=good    7.5%  597/8000

The exit code is 1 if a network or a program is refused, 2 for a wrong command line or a file that
can't be read or saved, and 3 if `run` is given impossible observations.

## Writing a network

A network is a text file. In this small one, pests are present in a quarter of fields, and they
raise the chance of a poor yield from 10% to 70%:

    # A comment.
    factor pests: absent present
      3/4 1/4

    factor yield given pests: poor good
      absent:  10% 90%
      present: 0.7 0.3

    ask yield

    case not visited:
    case infested: pests=present

- `factor` names a factor, any causes after `given`, and its states. Causes are declared first.
- Its table has an indented row for each combination of its causes' states, in any order. A row has
  a chance for each state, as a fraction, a percentage or a decimal. It has to total exactly one, so
  write a third as `1/3` and not `0.333`.
- `ask` names the one factor whose chances are wanted.
- `case` names a sample for `compile` to answer, and has words for what's known, as the next section
  describes. Every factor that it leaves out is summed over.
- A line ends with LF or CR LF. Any other carriage return is refused, even in a comment, since an
  editor may show what follows it as a line of its own.

## Saying what's known

`run` and a network's sample cases take four kinds of word, for any factor, even the one that's
asked about. These examples are for maize:

| Word | Meaning |
|-|-|
| `rainfall=low` | The factor is in this state. |
| `rainfall=low,normal` | A **list.** It's in one of these states, and the tables decide among them. |
| `rainfall=low:60%,normal:0.3,high:1/10` | A **forecast.** The factor has these new chances. |
| `rainfall=unknown` | The factor wasn't observed. The answer is the same as with this word left out. |

A word names its states in any order, and none of them twice. A forecast names every state, even
those that it gives 0. Its chances are written as in a table, and have to total exactly one. A
factor can have only one forecast.

A state's *usual chance* is its chance with nothing observed. A forecast multiplies the chance of
each combination of states by the forecast chance of that factor's state, divided by its usual
chance. For a factor with no causes, that's like rewriting its row. A state that's forecast at 0 is
ruled out. If a forecast gives some chance to a state whose usual chance is 0, the answer is
"impossible", whatever else is given.

All the words hold at once, in any order. Two lists for one factor leave the states that they share,
and a list or a single state may narrow a forecast.

**Two forecasts for related factors affect each other, so neither need come out as given.** Each is
divided by its own usual chances, with no regard to the other words. For maize, dry years bring
pests, so `rainfall=low:60%,normal:30%,high:10% pests=few:20%,many:80%` leaves low rain with 71.4%,
and many pests with 84.6%. Observations shift a forecast's chances too.

`unknown` lets you copy a visit form as it is. It may be given more than once, and takes nothing
away from other words, so `pests=many pests=unknown` answers as `pests=many` does. The factor has to
exist, and `unknown` is spelled just so and stands alone: `pest=unknown`, `pests=Unknown`, `pests=`
and `pests=few,unknown` are all refused.

**If a factor has a state called `unknown`, the word observes that state,** like any other of its
states. To say that such a factor wasn't observed, leave its word out. It's best not to give a state
that name, or an officer who ticks "unknown" on a form will be taken to have observed it. If the
state is spelled `Unknown`, then `FACTOR=unknown` doesn't observe it. Such a network is valid, but
`compile` warns of each such state on standard error, however it's capitalized. A name such as
`unidentified` or `unknown_variety` is safe.

## What's proved, and what's only tested

What's *proved* has been checked by Stet's prover for every possible input. What's *tested* has only
been tried on examples and on random inputs.

src/spec/meaning.stet defines an answer: multiply the tables' fractions for each combination of
states, multiply by what each forecast makes of it, and add up those that the observations and lists
allow. src/spec/guarantees.stet states the main promises.

The proofs about answers start from the tables and the words as they were read. Picking those out of
a network file or a command line is only tested, and so is printing the answer.

### Proved

**Answers.** These hold for every network, and for any observations, lists and forecasts:

- Each chance equals the one in that definition, whatever order the factors were eliminated in.
  Working in whole numbers rounds nothing, and an answer's chances total one.
- A factor that wasn't observed is summed over all of its states, and never assumed absent.
- The answer is "impossible" in just two cases. Either a forecast gives some chance to a state whose
  usual chance is 0, or every combination of states is ruled out by a word or by a 0 in a table.
  With no words, it's never "impossible".
- Putting the same words in another order never gives a different answer.
- A forecast that's given alone, and isn't impossible, leaves its factor with exactly the forecast's
  chances.
- A list of all of a factor's states, or a forecast of its usual chances, changes no answer.

**Words:**

- A word is taken as an observation or a list exactly when it's a factor's name, `=` and one or more
  of its states, with commas between them and none twice.
- A forecast that's accepted names every state of its factor and no other. Its chances are exactly
  the ones that are written, and total one. A second forecast for a factor is refused.
- A word with a misspelled factor or state is refused.
- `FACTOR=unknown` is the same as leaving that word out, if the factor exists and has no state
  called `unknown`. If it has such a state, the word observes it. No other word is ever dropped.

**Saved programs:**

- A program's text is exactly in the format below, which src/spec/layout.stet spells out.
- The reader that `run` uses always accepts that text, and gets the same program back, so it gives
  the same answers.
- That reader refuses the text if any one byte is changed, or if it's cut short anywhere. It accepts
  no file that doesn't end with its own checksum.

**Networks:**

- A network that's accepted has a row for every combination of each factor's causes. Each row has
  one chance for each state.
- A row's total is accepted if it's exactly one, and refused otherwise. No row is adjusted to fit.
- A network that's accepted has no carriage return without an LF right after it.
- Before a network is compiled, a warning is printed for each state called `unknown`, however it's
  capitalized. What it says, and that no other state gets one, are only tested.
- A decimal, a percentage or a fraction is read as exactly the number that's written, with any
  number of digits, and no other word is read as a chance.

**The order:**

- The chosen order never has more table entries than the order in which the factors are declared,
  going by the count that decides the size warning. That this count fits what the compiler really
  makes is only tested.

**No crashes.** These hold given enough memory and stack, and apart from the checks on every run:

- Every network that's accepted compiles. Choosing the order, compiling and answering all come to an
  end, though they may take a long time (see "Time and memory").
- None of those crashes, and nor does reading either kind of file or writing a program's text.

### Checked on every run

The library's greatest common divisor isn't proved, so croprisk checks that reducing a fraction
leaves no remainder. It also checks that a chance that's shown as a percentage is at most one.

### Only tested

The tests check these things, which no proof covers:

- That a valid network file is accepted, that its headings, row labels and `ask` are matched to the
  right factors and states, and that every case is answered with all of its words.
- That a valid forecast is accepted, and that one that names a state twice is refused.
- That `run` refuses an older program or a malformed one, and what each refusal says.
- That the command line is read rightly, that the file is saved whole, and that all that's printed
  is right, including the percentages and the fractions' lowest terms.
- That the order is a good one even where the declared order is bad, that the steps and the bytes
  are reported rightly, and that the size warning comes for the right networks. The proofs only say
  that a size warning, if there's one, is printed before compiling starts.
- That a long model is answered in little memory.
- That another evaluator which follows this page gets the same answers. A phone's own app isn't
  covered by any proof.

Random networks, written in decimals, percentages and fractions, are compared with a model that
visits every combination. test/answers.py checks saved programs with the sample evaluator and a
second model, on factors of one to four states, chances of zero and impossible observations. Both
draw lists, forecasts and unknown factors too.

## Fitting a program on a phone

To tell whether a program fits, go by the bytes at the end of the report's size line. They're the
size of the saved file, and are given with or without `-o`.

### The order of elimination

Eliminating a factor makes a new table over all the factors that share a table with it. A program
has at most one step for each entry of the tables that are made on the way, so a good order keeps
those small. `compile` tries five orders, and keeps the one whose tables have the fewest entries, or
the first of those that tie. That may not be the best order there is. The report says which it was:

| Order | How it's chosen |
|-|-|
| fewest new links, lightest new links, smallest table | These three rules each take whichever factor looks cheapest next. |
| as declared | This is the order of the file, without the factor that's asked about. |
| from end to end | This sweeps along the links between factors, from one far end of the network to the other. |

So if you know a good order, declare your factors in it. For a model that repeats, that's usually
week by week, and not factor by factor.

### The size warning

A program's size depends on how tangled the network is, and can grow exponentially. There's no
limit, but `compile` warns before it starts if its tables will have over a million entries in all.

Neither the steps nor the warning count digits. A table's chances are all put over one denominator,
so rows with many different denominators make long constants: 4,096 rows of counts such as
`1234/5678` took only 33,000 steps, but 21 MB. Decimals and percentages share theirs.

### Time and memory

These figures were measured on a desktop. In a *chain*, each factor is caused by the one before it.
In a *grid*, each is caused by the one above it and the one to its left, which is far more tangled.

| Network | Steps | Time and memory to compile |
|-|-:|-|
| examples/maize.network | 146 | instant |
| A chain of 5,000 factors | 51,000 | 0.6 s, 130 MB |
| A grid of 10 by 10 | 100,000 | 0.02 s, 14 MB |
| Nine factors a week, for 26 weeks | 350,000 | 0.1 s, 40 MB |
| The same, declared factor by factor | 470,000 | 0.1 s, 50 MB |
| 144 months, with a yearly lag | 1,500,000 | 0.5 s, 140 MB |
| A grid of 14 by 14 | 2,400,000 | 0.8 s, 230 MB |
| A grid of 16 by 16 | 11,000,000 | 5 s, 1 GB |

Answering keeps only the results that it still needs, so a chain of 20,000 factors is answered in
30 MB. A list costs no more than a single state. A forecast adds a pass through the steps for each
of its factor's states, and makes the last pass's numbers longer. The grid of 14 by 14 is answered
in 0.2 s and 220 MB, or with two forecasts in 0.5 s.

**Forecasts can make an answer long and slow,** however small the program is. Take a chain of 365
days, with ten states each and rows of counts, whose program is 0.9 MB. With a forecast each month,
its exact answer is 9.6 MB long, and takes 17 s, most of which goes on putting it in lowest terms.
That needs 25 MB of memory, but would need 2.5 GB if every step's result were kept.

## Evaluating a program on a phone

This section is for an app's author. `phone_answer` in examples/phone.py is a short sample evaluator
that does all of it.

A program is plain text. It begins with `croprisk program 2`, and lists the factors and their
states. Then come the steps, which are done once each, in order, and the outputs. Each step's
result goes in a *register* of its own, such as `r2`:

| Line | Meaning |
|-|-|
| `r0 = 3` | A whole number. |
| `r1 = input pests=absent` | 0 if a word for pests, a single state or a list, leaves this state out. Otherwise 1, unless pests have a forecast (see below). So **every input of a factor that no word names is 1.** |
| `r2 = r0 * r1`, `r3 = r1 + r2` | The product or the sum of two earlier steps. |
| `output yield: r2 r3` | A weight for each state of the factor that was asked about. |
| `end 13f726a8` | The last line, with the checksum of every byte before it. |

**Check the copy before you answer from it.** Read it as bytes, so that no line ends are converted,
and refuse it unless all of these hold:

1. It begins with `croprisk program 2` and LF. One that begins with `croprisk program 1` has no
   checksum, and its network has to be compiled again.
2. Its last 13 bytes are `end`, a space, eight lower-case hexadecimal digits and LF, and the byte
   before them is LF.
3. The digits, with any leading zeros, are the CRC-32 of every byte before those 13. That's the
   CRC-32 of zip and PNG, as in `java.util.zip.CRC32` or `zlib.crc32`, which for the nine bytes
   `123456789` is `cbf43926`.

So a copy with an added comment, or with its line ends converted, is refused too. The checksum
catches accidents and not forgery, since anyone who edits a program can work out its new checksum.
It catches any one changed byte, and misses about one in four billion copies with wider damage.

**Drop a word `FACTOR=unknown` first,** if its factor is listed and has no state called `unknown`.
It changes no input, so it needs no new program, and that factor's other words still hold. If the
factor does have such a state, keep the word, which observes it. Drop nothing else, such as
`pest=unknown`, `pests=Unknown` or `pests=few,unknown`.

**Refuse an observation whose factor or state isn't listed,** byte for byte. The inputs would take a
misspelled factor as unobserved, and a misspelled state as impossible. Also refuse a word that names
a state twice or gives only some of its states a chance, a chance that a table wouldn't accept, a
forecast that leaves a state out or doesn't total exactly one, and a second forecast for a factor.

**A forecast** needs no new program, only other inputs for its factor. For each forecast by itself:

1. Take each state whose forecast chance `n/d` isn't 0. Do the steps with just that state observed,
   and **no other word,** and call the total of the output's weights `u`. That's the state's usual
   chance, times a number that's the same for every state.
2. If any such `u` is 0, the answer is "impossible", whatever else is given.
3. Let `m` be a common multiple of those states' `d * u`, such as the least one, or their product.
4. The input of each of those states is the whole number `n * m / (d * u)`. That of a state that's
   forecast at 0 is 0.

Then do the steps once more for the answer, with every forecast's inputs, and still with 0 for any
state that a single state or a list leaves out. If a factor's two states have a `u` of 30 and 10,
and the forecast is 1/2 for each, then `m` is 60, and the inputs are 1 and 3. Tell your app's users
that forecasts for related factors affect each other, so neither need come out as given.

A state's chance is its weight divided by the total of the weights. If that total is 0, the
observations are impossible. Use integers of any size, such as `BigInteger` or `BigInt`, since the
weights soon outgrow 64 bits.

**To keep memory down, drop each result after its last use.** First go through the steps once, and
note for each register the last addition or multiplication that names it. A register on the `output`
line is never dropped. Then, on every pass, let go of a step's two operands once it's done, if that
was their last use. They may be the same register. Without this, a long model with forecasts can
take gigabytes (see "Time and memory").

## Working on the code

| Where | What's there |
|-|-|
| src/*.stet | This is the code that runs, starting from main.stet. A module's tests are beside it. |
| src/spec/ | These are the guarantees, and the definitions that claims use. None of it runs. |
| src/proofs/ | These are the reasons why the claims hold, and they don't run either. |
| src/end_to_end/ | These tests run the whole command on a simulated machine, with a file for each topic. |
| test/ | These scripts try the built command and the sample evaluator, with the helpers beside them. |

NOTES.md lists the rules that must always hold. To check a change, run `stet prove --thorough`, and
then `stet test --thorough --scripts`.

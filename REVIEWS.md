# Reviews

## 2027-01-08, after the `change` command
No bug found.

### What I tried
- 1,500 random years through the built game, against a separate model that follows NOTES.md. They
  held about 50,000 lines and 13,000 changes, with lists, capitals, refusals and `undo`. Every draft,
  best and second-best reading, score, weight on his mind, job and shilling agreed, and so did each
  refusal for room or vowels. The model took the word lists, the new jobs and the fancies as given,
  and checked only that nonsense costs from 0s to 3s.
- Odd changes: `01`, `+1`, `1.`, tabs, no-break spaces, CR LF, a command as the new order, a leading
  "and", an order that fades to nothing, and a change after rent day.
- Odd input: accents, terminal escapes, a byte-order mark, a closed input, the game piped into
  itself, and the least and greatest seeds.
- Lines of up to 30 MB, and lists of six things with many look-alikes. None took much over a second.

### For the owner to decide
NOTES.md gives each of these as a rule, but they could hurt a player.

1. **A refused change says that fewer vowels are left than it could use.** Write `mEnd the gAtE`,
   and then `change 1 mEnd the bOAt and nEts`. The game says "that takes 4 capital vowels, and you
   have 0 left", though the line is only one vowel over: `change 1 mEnd the bOAt` takes three, and is
   accepted. A player who believes the 0 may give up on the change. This is the open question in NOTES.md.
2. **A year that's left early is lost, and can't be started again.** `quit` or Ctrl-D ends the game at
   once, and nothing is saved. Without `--seed`, the year's number is shown only on rent day, so the
   player can't even replay it from March.
3. **`undo` after a mistaken change loses a second order.** Write `mend the gate`, `mend the nets` and
   `sow corn`, and then `change 2` and `undo`. Only the gate is left. The ticket asks for just this,
   and the draft is shown each time, so the cost is some retyping.

## 2027-01-08, a second look, at what the first review took as given
No bug found.

### What I tried
- Years 0 to 9,999 through the built game, with a player who foresees Hobb from what `words` and
  `farm` show and from the scoring in `help`. Every reading was the one foreseen, and every job was
  done in time, even February's two, which have to share one letter's three vowels.
- Each of Hobb's letters in those years, against the clerk's copy. The consonants agreed, he spent
  one vowel on each new job's thing and one on his fancy, and the shillings that he told of added up
  to the purse. Every fancy was a look-alike that NOTES.md allows. All 37 jobs turned up, none twice
  in a year.
- Every verb with every thing, in each season and in two letters running. Nothing crashed, no remark
  had a gap where its noun should be, and only jobs, sales, milk and wool earned anything.
- Selling a beast, buying it back and using it, all in one letter, and selling what an open job needs.
- Everyday wording, such as "an", "those", "your", "&" and "then", and commands with more words after them.
- A real terminal, with backspace, an arrow key, pasted lines, Ctrl-C, and Ctrl-D in mid-line. Also
  bad options, a folder as the input, and a full disk as the output.

### For the owner to decide
None of these breaks a rule, but they could hurt a player. The three above still stand. Each example
is from March of year 7.

1. **`undo` with an order after it writes that order again.** Write `sow corn`, and then
   `undo sow corn`. "Undo" reaches the page as `nd`, which is "and", so the draft gains
   `2. nd sw crn`, and nothing is struck out. The draft is shown, but nothing says that the line wasn't
   taken as a command. `undo 1` is refused as a bad order, with no hint of `change 1`.
2. **A second `send` throws a month away, without asking.** Write `mEnd the gate, mEnd the nets`, and
   then `send` twice. The second posts a blank page, and April is gone for good, with one of the
   twelve letters. The same happens if a letter's only line was refused.
3. **A sale takes jobs away, and nothing in the game says so.** After `sell the gOat` (3s), April's
   job of minding her (5s) never turns up. A job that's already open vanishes too, with no word from
   Hobb. NOTES.md has the rule, but `help` and README.md don't warn of the jobs that never come.

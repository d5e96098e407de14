# Reviews

## 2027-01-08, after the `change` command
No bug found.

### What I tried
- 1,500 random years through the built game, against a separate model that follows NOTES.md. They
  held about 50,000 lines and 13,000 changes, with lists, capitals, refusals and `undo`. Every draft,
  best and second-best reading, score, weight on his mind, job and shilling agreed, and so did each
  refusal for room or vowels. The model took the word lists, the new jobs and the fancies as given,
  and checked only that nonsense costs from 0s to 3s.
- Odd changes: `01`, `+1`, `1.`, tabs, no-break spaces, CR LF, a command as the new order, a leading
  "and", an order that fades to nothing, and a change after rent day.
- Odd input: accents, terminal escapes, a byte-order mark, a closed input, the game piped into
  itself, and the least and greatest seeds.
- Lines of up to 30 MB, and lists of six things with many look-alikes. None took much over a second.

### For the owner to decide
NOTES.md gives each of these as a rule, but they could hurt a player.

1. **A refused change says that fewer vowels are left than it could use.** Write `mEnd the gAtE`,
   and then `change 1 mEnd the bOAt and nEts`. The game says "that takes 4 capital vowels, and you
   have 0 left", though the line is only one vowel over: `change 1 mEnd the bOAt` takes three, and is
   accepted. A player who believes the 0 may give up on the change. This is the open question in NOTES.md.
2. **A year that's left early is lost, and can't be started again.** `quit` or Ctrl-D ends the game at
   once, and nothing is saved. Without `--seed`, the year's number is shown only on rent day, so the
   player can't even replay it from March.
3. **`undo` after a mistaken change loses a second order.** Write `mend the gate`, `mend the nets` and
   `sow corn`, and then `change 2` and `undo`. Only the gate is left. The ticket asks for just this,
   and the draft is shown each time, so the cost is some retyping.

# Notes

## Open questions about the spec
- How does the player give "intended words"? Here an order is typed in plain English or in bare consonants, as the player likes. Small vowels fade, and a CAPITAL vowel is smuggled.
- Does "honors every vowel supplied" fix a vowel's place? Here it does: a vowel stays between the same consonants, and in order. He may add others beside it, so `gat` can be gate or goat.
- When may the second-best reading be asked for? Here only after a letter is sent. A preview would leave nothing to foresee.

## Rules that must always hold
1. The steward's reading has exactly the consonants that I wrote, in order.
2. Every vowel that I smuggle is in his reading, where I put it.
3. What I meant makes no difference. The same marks on the page, in the same circumstances, get the same reading.
4. He acts on his best reading, and the second-best that he shows me really is the runner-up. Asking for it changes nothing.
5. No letter, mine or his, carries more than three vowels.
6. The game is fair: with well-spent vowels I can get any job that he asks about done, and pay the rent.

# Notes

## Open questions about the spec
None.

## Rules that must always hold
1. The steward's reading has exactly the consonants that I wrote, in order.
2. Every vowel that I smuggle is in his reading, where I put it.
3. What I meant makes no difference. The same marks on the page, in the same circumstances, get the same reading.
4. He acts on his best reading, and the second-best that he shows me really is the runner-up. Asking for it changes nothing.
5. No letter, mine or his, carries more than three vowels.
6. The game is fair: with well-spent vowels I can get any job that he asks about done, and pay the rent.
7. A refusal's numbers are true of the line that I typed and of my letter as it stands.
8. A refused line costs nothing, and leaves my letter as it was.
9. No job costs me anything sooner than `help` says that it will.
10. A verb for seasonal farm work is in season just when that work can be done: spring for sow, summer for weed and shear, and autumn for reap.

## Other rules that a player would notice
- An order is typed in plain English or in bare consonants, as the player likes. Small vowels fade, and CAPITAL ones are smuggled.
- A smuggled vowel keeps its place: between the same consonants, and in order. He may add others beside it, so `gat` can be gate or goat.
- The second-best reading is shown only after a letter is sent.
- An order is a verb and a thing, with or without a determiner that agrees with it. Marks that make no such sentence are refused at the desk, with the rest of their line, and cost nothing.
- A line with several things wrong is refused for the first order that can't be added: for want of room, or else of vowels, or else of a reading.
- A line that's refused for its vowels is told how many capital A, E, I, O and U it has, in every order, even one that Hobb couldn't read. It's also told what the letter has left without that line, as a blank line shows.
- Y is a consonant. A word with no consonants, such as "a", vanishes, unless its vowel is smuggled.
- `words` splits what follows it as a letter would, and lists each look-alike once. If none of it would reach the page, it lists all his words.
- A verb or noun that's spelled out in full outranks any score. Otherwise no vowel could tell `bat` from boat. Agreement still comes first, so `sm bat` is some bait.
- The second-best reading differs in its verb or its thing, and not just in number or determiner.
- He reads a whole letter before he does any of it.
- Each month's fancy, which he confesses in a postscript, weighs 6, then 4, then 2. A thing that he handled last month, or whose job is open, weighs 2. Weights for one word don't add up.
- His fancy is a look-alike of a word in that month's new jobs, or of one of the farm's crops. It's never one of those words itself, and if that leaves none, as in March of year 17, he has no fancy and no postscript.
- He spends his own vowels on the thing in each new job, and on his fancy.
- Two jobs turn up each month. One can wait for two letters, but not past February. A job for something that's been sold goes away, or never turns up, with no reward or penalty.
- February's heading warns that it's the last letter, and that each job still open after it costs 3s. It does so even if no job is open, and no other heading does.
- Any beast or gear that the farm has sold counts as sold until it's bought back. An order to do anything else with it comes to nothing, and costs nothing.
- Crops are sown in spring, weeded in summer and reaped in autumn. December's frost takes the rest. Sheep are shorn once, in summer.
- Beasts cost 6s and gear 4s, and they sell for half. He buys neither on credit, but other costs can take the purse below nothing.
- An order that's neither a job nor farm work is attempted anyway, and costs from 0s to 3s.
- Only the purse counts on rent day: 150s keeps the farm, and 200s is a triumph.
- The rent needn't take vowels. A player who steers Hobb by plurals, small words and foresight alone can pay it in many years, and deserves the farm.
- A game isn't saved. It ends with `quit`, or at the end of the input.

# Notes

## Open questions about the spec
None.

## Rules that must always hold
1. The steward's reading has exactly the consonants that I wrote, in order.
2. Every vowel that I smuggle is in his reading, where I put it: between the same consonants, and in order. He may add others beside it, so `gat` can be gate or goat.
3. What I meant makes no difference. The same marks on the page, in the same circumstances, get the same reading.
4. He acts on his best reading, and the second-best that he shows me really is the runner-up. Asking for it changes nothing.
5. No letter, mine or his, carries more than three vowels.
6. The game is fair: with well-spent vowels I can get any job that he asks about done, and pay the rent.
7. A refusal's numbers are true of the line that I typed and of my letter as it stands. One for vowels counts the capital A, E, I, O and U in all the line's orders, even one that Hobb couldn't read, but not those in the command `change`. It tells what my letter has left without that line, as a blank line shows. If I'm changing an order that has vowels, it adds their count and the order's number. The vowels that I'm told I have, taken together, are exactly as many as the line may use.
8. A refused line or change is refused whole. It costs nothing, and leaves my letter as it was.
9. No job costs me anything sooner than `help` says that it will.
10. A verb for seasonal farm work is in season just when that work can be done: spring for sow, summer for weed and shear, and autumn for reap.
11. In a list, every thing gets the same verb, and no thing comes twice. Singular and plural are the same thing.
12. When I change an order, the others keep their marks and their sequence, and Hobb reads and carries out the letter just as if I'd written it that way from the start.
13. A line whose first word is `undo` never adds to my letter. Alone, it strikes out the last order with its whole list, whichever was changed last. With more words, it changes nothing, and only tells how to use `undo` and `change`.
14. No month goes by on a blank page unless I typed `send blank`. That posts only a draft with no order, and `send` only a draft with one. The wrong command changes nothing, and tells of the other.

## Other rules that a player would notice
### Commands
- A command may be in capitals or not. Its words are split at spaces and tabs, and not at stops, so `undo, sow corn` is refused as a bad order.
- Later in a line, even after just a stop or `change 1`, "undo" reaches the page as `nd`, and is an "and". But if only no-break or zero-width spaces and then a plain space come before it, the line counts as `undo` with more words.
- Any line whose first word is `change` is that command. The next word must be just 1, 2, 3 or 4, and the draft must have that order, or else the player is only asked which order to change.
- A change replaces the order with its whole list, and shows the draft. The rest of its line is written like any other line, and never joins the order above it. It may hold several orders or none, and the later orders move down or up.
- The draft's "orders left" is how many more orders of one thing would fit.
- `words` splits what follows it at spaces and stops, as a letter would, and lists each look-alike once. If none of it would reach the page, it lists all his words.
- Once the year is over, `undo`, `change`, `send` and `send blank` all just say so.
- The end of the input ends the game, and prints nothing. After rent day, `quit` doesn't repeat the year's number.

### Writing orders
- Y is a consonant. A word with no consonants, such as "a", vanishes, unless its vowel is smuggled.
- "And" is any word that reaches the page as `nd` or `and`. It stays on the page and in the reading, and its capital A costs a vowel.
- A line is cut into parts at `.`, `,`, `;` and `!`, and before each "and". Blank parts are dropped, and each other part counts as one of the letter's six things.
- Leaving its "and" aside, a part is a list item if it's one word, or two of which the first could be a determiner. It joins the order before it on that line, unless `.`, `;` or `!` comes between. Any other part begins a new order, which keeps its "and".
- Where commas came before a list item, the page and the reading show one comma and a space.
- An order is a verb and one or more things, each with or without a determiner that agrees with it. Marks that make no such sentence are refused at the desk. A bare "and" is an order with no verb or thing.
- A line with several things wrong is refused for the first order that can't be added: for a fifth order, or else a seventh thing, or else too many vowels, or else its first part that Hobb can't read, or else for naming a thing twice.

### How Hobb reads and replies
- A verb or noun that's spelled out in full outranks any score. Otherwise no vowel could tell `bat` from boat. Agreement still comes first, so `sm bat` is some bait. So does naming different things, so `sll cat nd cat` is the cat and the coat.
- In a list, the verb's season and mind count once, and each thing adds its own sense, season and mind. The verb and each noun count one apiece as spelled out. A tie goes to the whole sentence that's first in the alphabet.
- The second-best reading is shown only after a letter is sent. It differs in its verb or in which things it names, and not just in number, determiner or their places in a list.
- He reads a whole letter before he does any of it. He does a list's verb to each thing from left to right, and each is paid, charged, reported and remembered as an order of its own would be.
- Each month's fancy, which he confesses in a postscript, weighs 6, then 4, then 2. A thing that he handled last month, or whose job is open, weighs 2. Weights for one word don't add up.
- His fancy is a look-alike of a word in that month's new jobs, or of one of the farm's crops. It's never one of those words itself, and if that leaves none, as in March of year 17, he has no fancy and no postscript.
- He spends his own vowels on the thing in each new job, and on his fancy.

### The farm
- Two jobs turn up each month. One can wait for two letters, but not past February. One that's lost to a sale brings no reward or penalty.
- February's heading warns that it's the last letter, and that each job still open after it costs 3s. It does so even if no job is open, and no other heading does.
- Beasts cost 6s and gear 4s, and they sell for half. He buys neither on credit, but other costs can take the purse below nothing.
- Any beast or gear that the farm has sold counts as sold until it's bought back. An order to do anything else with it comes to nothing, and costs nothing.
- December's frost takes any crop that hasn't been reaped. Sheep are shorn only once.
- An order that's neither a job nor farm work is attempted anyway, and costs from 0s to 3s.
- Only the purse counts on rent day, and 200s is a triumph.
- The rent needn't take vowels. A player who steers Hobb by plurals, small words and foresight alone can pay it in many years, and deserves the farm.

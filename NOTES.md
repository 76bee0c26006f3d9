# Notes

## Rules that must always hold
Who may see what:
- A stranger to a party sees nothing of it. With its present invitation code they see its name, its host's name and how many guests it has, and they can join, or are told that their name is taken. An old code lets nobody in and shows nothing.
- A guest sees the guest list, the code, the scores, every game and how many topics there are. Only the host sees the pool of topics.
- Only a game's insiders are shown its elephant before the guess, and that's for good if it's called off. The latecomer isn't, even if they're the host, and nor is anyone who's just watching, or whom the game has gone on without.
- Except in the host's pool, nobody is shown a topic's starter before it's dealt, or which topic it belongs to before the guess. That goes for insiders too, and for good if the game is called off.
- Nobody is shown what someone else picked, even after the game.

Parties and names:
- Only the host changes the party or its code, removes a guest, starts a game, calls one off or ends the party.
- Nobody is put on a guest list by someone else, or renamed by someone else.
- No join or change of name gives two guests at a party names that read the same, even when two people try at once. One that's refused changes no name and no guest list.
- A new name has something visible, and no control character, line break or mark that changes the direction of writing.

Games:
- A party has one game going at a time.
- A game has one latecomer, at least two insiders and eight different candidates, each as likely as the others to be the elephant. None of those changes once it has begun, except that it can go on without an insider, who is then out of it for good.
- Only the host goes on without someone, and never without someone whose pick for the open round is in. A request applies only to the round that she was looking at, and one that's refused changes nothing.
- Each round has four starters. Each insider has one vote, which only they can cast or change, and only until the tallies appear.
- A round's tallies appear when all of its insiders have picked, and not before, and they never change afterwards. A starter is highlighted exactly when it has the fewest votes, including ties.
- Only the latecomer asks for another round or guesses, and only once the round's tallies are in. They get one guess, and a game that's over never changes.
- Everyone who's still in a game at its guess gets the same score, and an earlier right guess always scores more. Someone whom it went on without gets none of it.

Topics and starters:
- What the host enters as one topic is one topic, with its wording and punctuation intact, in the pool, among the candidates and at the reveal. That's so whether it's typed, pasted or corrected. Only the spaces around it are dropped, and a pasted list never gives more topics than it has lines.
- A corrected topic keeps its starters, however many tries it takes, unless it's corrected into another topic of the pool.
- The host's latest change to a topic or a starter is either saved or shown in red, and no earlier one undoes it.
- Which topics become candidates doesn't depend on their starters. Which starters are dealt, and their order, never depends on which candidate is the elephant.
- A game uses the starters that its candidates had when it began, and never has two that read the same.

## Other rules that a user would notice
Accounts and names:
- A username is 1 to 64 bytes, without the spaces around it. It has no slash or invisible character, and isn't "." or "..". One that won't do is refused at its field, which says what it may be.
- Someone has one name, of up to 30 characters, at all of their parties. It's taken at a party while another guest there has one that reads the same, even if they're sitting out. People who share no party may share one.
- A new name is refused at its field, with the reason, if it won't do or is taken at any of their parties, and the refusal then names one of those. That includes one with a tab, or a left-to-right or right-to-left mark.
- Someone who tries to join under a taken name, by the link or by the code, is asked for another. If the party is full, or they're at too many, they're told that instead.
- An older name that would now be refused stays until its owner changes it, and they can join any party where it isn't taken. Two older guests who share a name play on, but neither can change to another spelling of it.
- A party's name has up to 60 characters, and isn't checked for invisible or direction marks.

Texts that read the same:
- Names, topics and starters read the same if they differ only in capitals, in the spaces around them, in the kind or number of spaces between words, or in invisible marks that aren't part of an emoji. One with nothing visible counts as blank, and one that's accepted keeps its marks.
- The marks that are part of an emoji are a joiner between two pictures, and the tags of the English, Scottish and Welsh flags. A variation selector makes no difference, so a heart is the same topic in black or in red.
- Of the topics in a pool that read the same, or of one topic's starters, the first is kept. Two topics may share a starter. An older pool keeps those that now count as blanks or repeats, and they can still be dealt.

Parties:
- A party holds up to 12 guests and 60 topics, and a topic up to three starters of its own. A game needs three guests who aren't sitting out, and eight topics.
- An invitation code has twelve letters, though an older one of eight works until it's changed. The host can change it at any time, even during a game, and nothing else changes with it. Removing a guest changes it too, but leaving doesn't.
- A guest can sit out, or be sat out by the host, from the next game. Someone who joins during a game watches it, and plays from the next.
- Nobody leaves or is removed while they're playing in a game. The host has to hand the party over before leaving.
- Ending a party deletes its topics, games and scores for everyone, even during a game.

Writing topics and starters:
- Topics and starters have up to 80 characters, and are typed, pasted and corrected in the same way, at any time. Enter ends a typed one, and so does moving to something else on the page.
- A pasted list is saved at once, without its blank lines, and a line is one entry however many commas or tabs it has. Whatever was being typed stays in the field, and only a paste of a single line joins it. If a list is pasted over an entry, its first line is the correction, unless another line is that entry unchanged.
- A corrected entry stays in its list until the correction is saved, even if it's opened and left unchanged. If it's corrected again meanwhile, the latest correction takes its place, and an earlier one that reads differently becomes a new entry.
- A topic that's removed, or corrected into another of the pool, loses its starters. A starter that's written while its topic's correction is on its way follows that correction.
- Each topic of a pack comes with three starters. Adding a pack also gives them to its topics that are in the pool, however they're spelled, and have none. A pack that the pool has no room for changes nothing.

Red entries:
- An entry stays on the screen whole, in red, if it's too long, has no room, reads the same as a saved one that stayed after all, or didn't reach the server. A removal that didn't reach it is red and crossed out.
- A red entry is tried again with the host's next change to its own list, which is the pool or that topic's starters. It lasts through a change of tab, but not a reload.
- Discarding a red correction or removal leaves the saved entry, and so does removing a red correction. Adding a pack takes back the unsaved removals of its topics.
- A change to the starters of a topic that has left the pool is refused, and doesn't bring the topic back. It stays red until the host discards it, or enters that topic again, which then has none.
- If the page can't tell whether a change was saved, it asks the server until it knows. Later changes wait for that, and so does "Start the game".

The deal:
- Topics that have been a revealed elephant are left out of the candidates while there are eight others.
- In each round, four different candidates give one starter each, drawn at random from their own. Those that have given fewest in the game go first, and ties are broken at random. A shared starter counts only for the candidate that gave it.
- A starter that reads the same as one already dealt is passed over. When fewer than four candidates have one to give, the deck fills the round, from different themes. The four appear in random order, and look alike.
- Once the guess is made, the look back names, under each starter, every candidate that had one that reads the same, even if the deck dealt it. The elephant stands out.

Playing:
- The host is offered, as latecomer, the last to arrive among those who have never been late, or else whoever has waited longest for a turn. Another choice lasts through changes of tab and screen, until she reloads, that party's next game starts, or her page shows that they're no longer playing, even if they come back.
- An insider's screen keeps the elephant covered until they peek, and the candidates that the latecomer rules out are only notes on their own screen. A reload covers the elephant again, and clears those notes.
- Before a round's tallies, the latecomer and onlookers see its starters and who has yet to pick.
- While a round is open, the host can go on without any insider who has yet to pick, herself included, and is asked to confirm. If just two insiders are left, she's told why she can't instead.
- Someone whom a game goes on without is marked as sitting out, watches the rest, and can leave or be removed. Their earlier votes still count, and they still see their own picks. The game's screen, result and look back name them and the first round that didn't wait for them, even once they've left.

Scores:
- A game that's called off scores nothing, but counts toward its party's 500.
- The Scores tab lists the present guests with their totals, highest first, and ties in the guest list's order, even before the first game. A guest who leaves has their peanuts again if they come back.

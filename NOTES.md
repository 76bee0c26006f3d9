# Notes

## Open questions
- If "B" has a red correction, "Kiwi", and the host corrects "B" again to different words, "Lime", should "Kiwi" be dropped? "Lime" replaces "B" and has its starters. "Kiwi" is saved too, as a new topic, which is what happened before the ticket.
- Should someone whose older name is blank, or has a control character or a direction mark, have to change it before joining another party? The ticket refuses only a new name, so they can join with it, unless it counts as taken.
- Should a party's name follow the rules for a guest's? The ticket speaks only of guests, so a party's can still be invisible or have a direction mark.

## Rules that must always hold
Who may see what:
- A stranger to a party sees nothing of it. With its invitation code they see its name, its host's name and how many guests it has, and they can join. If only their name keeps them out, they're told that it's taken.
- Once a party's code has changed, the old one lets nobody in and shows nothing of the party.
- A guest sees the guest list, the code, the scores and every game. Only the host sees the pool of topics.
- Only a game's insiders are shown its elephant before the guess. The latecomer isn't, even if they're the host, and nor is anyone who's just watching, or whom the game has gone on without.
- Except in the host's pool, nobody is shown a topic's starter before it's dealt, or which topic it belongs to before the guess. That goes for insiders too, and for good if the game is called off.
- Nobody is shown what someone else picked, even after the game.
- A round's tallies appear when all of its insiders have picked, and not before. Tallies that have appeared never change.
- A starter is highlighted exactly when it has the fewest votes, including ties.

Who may do what:
- Only the host changes the party or its code, removes a guest, starts a game, calls one off or ends the party.
- Nobody is put on a guest list by someone else, or renamed by someone else.
- No join or change of name gives two guests at a party names that read the same, even when two people try at once. One that's refused changes no name and no guest list.
- A new name has something visible, and no control character, line break or mark that changes the direction of writing.
- Only the host goes on without someone, and never without someone whose pick for the open round is in. A request applies only to the round that she was looking at, and one that's refused changes nothing.
- A party has one game going at a time.
- A game has one latecomer, at least two insiders and eight different candidates, one of which is the elephant. None of those changes once it has begun, except that it can go on without an insider, who is then out of it for good.
- Each round has four starters. Each insider has one vote, which only they can cast or change, and only until the tallies appear.
- Only the latecomer asks for another round or guesses, and only once the round's tallies are in.
- The latecomer gets one guess. A game that's over never changes.
- Everyone who's still in a game at its guess gets the same score, and an earlier right guess always scores more. Someone whom it went on without gets none of it.

Topics:
- What the host enters as one topic is one topic, with its wording and punctuation intact, in the pool, among the candidates and at the reveal. That's so whether it's typed, pasted or corrected. Only the spaces around it are dropped.
- A pasted list never gives more topics than it has lines.
- A corrected topic keeps its starters, however many tries it takes, unless it's corrected into another topic of the pool.
- The host's latest change to a topic or a starter is either saved or shown in red, and no earlier one undoes it.

Starters:
- Which starters are dealt, and their order, never depends on which candidate is the elephant.
- No game has two starters that read the same.
- A game uses the starters that its candidates had when it began.
- Which topics become candidates doesn't depend on their starters.

## Other rules that a user would notice
- An account is a username and a password, with no email address, so a forgotten password can't be reset.
- A username is 1 to 64 bytes, without the spaces around it. It has no slash or invisible character, and isn't "." or "..". One that won't do is refused at its field, which says what it may be.
- A party holds up to 12 guests and 60 topics. A game needs three guests who aren't sitting out, and eight topics.
- Someone can be at up to 50 parties at a time, and a party has up to 500 games, counting those that were called off.
- Someone has one name, at all of their parties. Two names count as the same just when they would as topics, and people who share no party may share one.
- A new name that won't do is refused at its field, with the reason, whether it's given on signing up, on joining a party or as a change. That includes one with a tab, or a left-to-right or right-to-left mark. An older name like that stays until its owner changes it.
- Someone whose name is taken at a party is asked for another when they try to join, by its link or by its code. If the party is full, or they're at too many, they're told that instead.
- A change of name is refused if another guest has that name at any of their parties, and the refusal names one of those.
- A guest who's sitting out keeps their name. One who leaves or is removed frees it.
- An older party may have two guests of one name. They play on, and either can join other parties or change to a free name, but not to another spelling of the one that they share.
- Guests are told how many topics the pool has, and see only those that are dealt as candidates.
- Enter ends a typed topic, and so does moving to something else on the page.
- A pasted list is saved at once, without its blank lines. A line is one topic however many commas or tabs it has. Whatever was being typed stays in the field, and only a paste of a single line joins it.
- A topic that can't be saved stays on the screen whole, in red. That's one of over 80 characters, one that the pool has no room for, or one that didn't reach the server. It's tried again with the host's next change, and lasts through a change of tab, but not a reload.
- A removal that didn't reach the server leaves its topic red and crossed out, and is tried again in the same way. Discarding the red ones keeps that topic, and so does adding a pack that has it.
- If the page can't tell whether a change was saved, it asks the server until it knows. Later changes wait for that, and so does "Start the game".
- A red topic that reads the same as a saved one waits until that one is corrected or removed. Removing a red correction leaves its original.
- A corrected topic stays in the pool until its correction is saved. Opening it and leaving it unchanged doesn't part them. If it's corrected again meanwhile, the latest correction takes its place, and an earlier one that reads differently becomes a new topic.
- Topics that read the same count as one, and the first is kept. They may differ in capitals, in the spaces around them, in the kind or number of spaces between words, or in invisible marks that aren't part of an emoji.
- The marks that are part of an emoji are a joiner between two pictures, and the tags of the English, Scottish and Welsh flags. A variation selector makes no difference, so a heart is the same topic in black or in red.
- A name, a topic or a starter with nothing visible counts as blank. One that's accepted keeps its invisible marks.
- An older pool keeps the topics and starters that now count as blanks or repeats, and they can still be dealt.
- Topics that have been a revealed elephant are left out of the candidates while there are eight others. Each candidate is equally likely to be the elephant.
- A game has up to six rounds. A right guess scores 10, 7, 5, 3, 2 or 1 peanuts, by the round that it follows, and a wrong one scores none.
- The host can give a topic up to three starters of its own, of up to 80 characters each, at any time. They're typed, pasted, corrected and kept in red as topics are. A red one is tried again with her next change to that topic's starters. One that's written while its topic's correction is on its way follows that correction.
- Within a topic, starters that read the same count as one, and the first is kept. Two topics may share one.
- If a topic is corrected into another topic of the pool, that one keeps just its own starters. Removing a topic removes its starters.
- A starter for a topic that has left the pool is refused, and doesn't bring the topic back. It stays in red until the host discards it, or enters that topic again, which then has none. So does a starter's removal.
- Each topic of a pack comes with three starters. Adding a pack also gives them to its topics that are in the pool, however they're spelled, and have none. A pack that the pool has no room for changes nothing.
- In each round, four different candidates give one starter each, drawn at random from their own. Those that have given fewest in the game go first, and ties are broken at random. A shared starter counts only for the candidate that gave it.
- A starter that reads the same as one already dealt in the game is passed over, whether it's a candidate's or the deck's.
- When fewer than four candidates have a starter to give, a built-in deck fills the round, from different themes. The four appear in random order, and look alike.
- Once the guess is made, the look back names, under each starter, every candidate that had one that reads the same, even if the deck dealt it. The elephant stands out.
- Before a round's tallies, the latecomer sees its starters and who has yet to pick.
- While a round is open, the host can go on without any insider who has yet to pick, herself included, and is asked to confirm. If just two insiders are left, she's told why she can't instead.
- Nobody takes over from a host who is absent.
- No round waits for someone whom the game has gone on without, and their votes in earlier rounds still count there. They watch the rest, and still see their own earlier picks. They can leave or be removed.
- They're also marked as sitting out. Undoing that, or leaving and joining again, only gets them into the next game.
- A game's screen, its result and its look back name each person whom it went on without, and the first round that didn't wait for them, even once they've left the party.
- The host chooses the latecomer, and is offered the last to arrive among those who have never been late, or else whoever has waited longest for a turn.
- Her choice lasts through changes of tab and screen, until that party's next game starts, or her page shows that they're no longer playing. Then she gets the usual offer, even if they come back. A reload forgets it.
- Someone who joins during a game watches it, and plays from the next one.
- A guest can sit out, or be sat out by the host. That applies from the next game.
- Nobody leaves or is removed while they're playing in a game. The host has to hand the party over before leaving.
- An invitation code has twelve letters. An older party's code of eight works until it's changed.
- Removing a guest changes the invitation code, so that they can't walk back in. Leaving doesn't.
- The host can change the code at any time, even during a game, and nothing else changes with it. They don't approve who joins.
- A game that's called off scores nothing, and its elephant is never revealed to anyone who wasn't one of its insiders at the end.
- The Scores tab lists the present guests with their totals, highest first, and ties in the guest list's order. It does so before the first game too.
- Peanuts stay with the party when a guest leaves, and are theirs again if they come back.
- An insider's screen keeps the elephant covered until they peek.
- The candidates that the latecomer rules out are only notes on their own screen, and a reload clears them.
- Ending a party deletes its topics, games and scores for everyone, even during a game.

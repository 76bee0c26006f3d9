# Reviews

## 2027-01-09, at 124c837
Tried on the built server: 500 twelve-player games with the longest topics, in which picks raced with going on without someone and two guesses raced each other, with six kills. Every tally and total matched a count kept apart. Also strangers, repeated requests, extreme ids and numbers, odd names, usernames and topics, the 501st game and the 51st party. Tried on the page, partly in Chromium: slow, lost and repeated picks, outages while editing the pool, two devices, a change of host, and a phone. I found no way to see the elephant early, and no wrong tally or score.

### Bugs
In 1 and 3, the pool has topics A to H, where A has the starters A1, A2 and A3, and the host is on the Topics tab.

**1. If an outage ends between two changes to one topic, the earlier change wins, and the topic's starters can be lost.**
- Input: go offline, and correct "A" to "Aple". After 20 s, correct "Aple" to "Apple". After 15 s more, come back online. Wait a minute, and add any topic.
- Right answer: one topic, "Apple", with A1, A2 and A3, or else "A" with "Apple" in red. NOTES.md says that a corrected topic keeps its starters, and that what's entered as one topic is one topic.
- What happened: "Apple" was saved with no starters, beside "A", and "Aple" came back in red. The next change saved that too, so the pool had both "Apple", with none, and "Aple", with all three. Correcting "Aple" to "Apple" again then deleted the starters for good.
- With the same timing, typing "Oops" and then removing it brings it back in red, and the next change saves it. Typing a new "Aple" and correcting it saves both spellings. All is well if the outage ends within 30 s, or outlasts both changes.

**2. Two guests, or two topics, can read the same if one has an invisible joiner.**
- Input: at a party that has Bo, a second Bo follows the link, is told that the name is taken, and enters "Bo" followed by U+200D.
- Right answer: refused, as it is with U+200B. NOTES.md says that no join gives two guests names that read the same, and that invisible marks make no difference. A joiner changes an emoji, but nothing here.
- What happened: they joined. The host's screen said "Still to pick: Ann, Bo, Bo.", with two buttons "Go on without Bo" that look just alike.
- "Ann" with U+200C or the tag U+E0041 also joins beside "Ann". Pasting the lines "The ex" and "The ex" + U+200D saves two topics. So do "IŞIK" and "Işık", which differ only in Turkish capitals. U+3164 alone, which is invisible, is accepted as a name and as a topic.

**3. A correction that didn't reach the server vanishes, if the pool still has its words.**
- Input: go offline, correct "A" to "Apple", and then "B" to "A". Come back after three minutes, and press "Try again".
- Right answer: both corrections stay in red and are then saved, giving "Apple" and "A". NOTES.md says that a topic that didn't reach the server stays on the screen in red.
- What happened: only "Apple" was red. Afterwards the pool had "Apple" and "B", and nothing was left of the second correction.

### For the owner to decide
I tried each of these. They look deliberate, or the spec leaves them open.
- **If the host wanders off, the game is stuck.** Nobody else can go on without her, call the game off or take the party over, and its players can't leave.
- **With two insiders left, the game can't go on without either.** That's the open question in NOTES.md.
- **Going on can leave two insiders, and each then knows the other's pick.** Bo picked while there were three, Ann went on without Di, and the tallies showed Ann his pick. The question that she's asked doesn't mention it.
- **A latecomer's second account is shown the elephant,** if it joins before the start. Any guest has the code, and the host doesn't approve who joins.
- **A removed guest can still write on the party's screens.** Cy was late in a game, was removed, and changed her name to "Ann is a cheat". The party's score sheet then gave that as the latecomer.
- **An insider's first screen is sent compressed,** as README.md warns. I confirmed that, but didn't try to work out an elephant from its size.

## 2027-01-09, a second look, at a6ec31d
The code hasn't changed since the review above, so its bugs still stand. This time I mostly used Chromium on the built server, with a mouse and as a phone. I tried double taps, the clipboard, dragged and composed text, Back, reloads, dark mode, plain http, markup in names and topics, signing out with two tabs open, a change of password, and a session that ends during a round. Twelve phones played a party's 500th game through a 45 s outage, and the score sheet listed all 499 before it. The server refused a data file that was cut short, altered, missing or in use, and opened its folder through a link. I found no way to see the elephant early, and no wrong tally or score. I couldn't try out/backup, since `stet deploy` needs tools that weren't installed.

### Bugs
**1. Making a lost correction again deletes the topic's starters.**
- Input: the pool has "Aple", with three starters. Stop the server, correct "Aple" to "Apple", and start it after 50 s. The page shows "Aple" and a red "Apple", and says "That didn't get through, and wasn't saved. Please try again." So correct "Aple" to "Apple" again.
- Right answer: "Apple", with the three starters, as the button "Try again" gives. NOTES.md says that a corrected topic keeps its starters, unless it's corrected into another topic of the pool, and "Apple" wasn't in the pool.
- What happened: "Apple" was saved with no starters, and "Aple" was removed with its three. Nothing said so, and they can't be brought back. Unlike bug 1 above, this takes no special timing.
- Just tapping "Aple" and then tapping elsewhere saves "Apple" with no starters, beside "Aple". The same goes with no outage, if the red correction is one that was too long, and it's shortened after that tap.

**2. A guest can take another's name by writing it backwards, and that scrambles other names too.**
- Input: Ann hosts Bo, a guest whose name is U+202E followed by "oB", and then Di, Ed and Cy. Cy is late.
- Right answer: the name is refused, or doesn't show as "Bo". NOTES.md says that no join gives two guests names that read the same. Nobody's name should change how the others are shown.
- What happened: they joined, and Ann had two "Go on without Bo" buttons that look alike. The line above those read "Still to pick: Ann, Bo, .dE ,iD ,Bo". Unlike in bug 2 above, these names differ even with every invisible mark taken out.

**3. A starter with a long word is cut off for the insiders who have to pick it.**
- Input: give a topic the starter "Seen #ThrowbackThursdayWeddingEditionForever?", or "Did you have a nice time at the wedding last week?" with no-break spaces, and play until it's dealt.
- Right answer: it wraps, as it does for the latecomer and in the tallies.
- What happened: in a window 1,100 px wide, the next starter covered its end, leaving "Did you have a nice time at the we". On a 390 px phone it ran off the screen, and the page scrolled sideways.
- On a phone, the Scores tab's "Quickest guess" also runs off the screen, with a name of 30 wide letters.

### For the owner to decide
- **The host's choice of latecomer is forgotten if she looks at another tab.** Ann chose Bo, opened Topics, came back and pressed "Start the game". The list had gone back to Di, so Di was late and Bo was an insider.
- **A new topic can get an old one's starters.** One Backspace too many takes the last topic into the field. If the host erases that too and types a new one, it counts as a correction. And pasting the lines "Kiwi" and "Haw" over the topic "Haw" gave both of them Haw's starters.
- **A list that's dragged into the field becomes one topic,** "one two three". So does a pasted one whose lines end in U+2028.
- **"Your move" doesn't appear in a hidden browser tab's title.** It hadn't come 75 s into a new round, and only did once the tab was shown.

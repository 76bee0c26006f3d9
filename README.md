# Don't Mention the Elephant

This is a party game for 3 to 12 friends, each on their own phone. One of them, the latecomer, walks in on a party where all the others, the insiders, know an awkward subject. That subject is the elephant, and it's drawn from a pool of topics that the host writes.

Each round offers four conversation starters, and each insider privately picks the one that's furthest from the elephant. The latecomer sees only the tallies, with the neglected starters highlighted. They then ask for another round, or use their one guess to name the elephant among eight candidates. A game has up to six rounds. A right guess earns every player 10, 7, 5, 3, 2 or 1 peanuts, by the round that it follows, and a wrong one earns none.

## Play a first game
You need Stet, and Node 22.15 or later. Start the server from this folder:

    stet run --watch

It serves the game at http://127.0.0.1:8081, to this machine only, and saves it in data/. Each player needs a browser or a browser profile of their own, so open three.

1. In the first, open that address and press **I'm new here**. Enter `Ann` as the name and the username, choose a password such as `a-password`, and press **Create my account**.
2. Enter `Supper` as the party's name, and press **Throw a party**.
3. Press **Add topics**, then **Dinner party** for a dozen of ours, and then **On to the game**. To write your own, type each one and press Enter, or paste a list with one to a line.
4. Press **Copy the link**, and open that link in the other two browsers. Create an account for `Bo` and press **Join the party**, and then do the same for `Cy`.
5. Ann's screen now offers Cy as the latecomer. She presses **Start the game**.
6. Ann and Bo each press **Peek at the elephant**, and then press the starter that's furthest from it.
7. Cy sees the tallies, presses one of the eight candidates, and then presses **Name it for 10** and **Say it out loud**. All three screens reveal the elephant.

To play on real phones, see [Putting it online](#putting-it-online).

## What's proved and what's only tested

    stet prove             # proves the claims
    stet test --scripts    # runs the tests, and plays on the built server too

These are proved of what the server saves and answers:

- **The elephant stays secret.** Until the guess, a game looks the same to anyone who isn't one of its insiders, whichever candidate is the elephant. So do the scores. The elephant is one draw among the eight, and the starters are dealt without looking at it.
- **The tallies are right.** They're sent exactly when all the insiders have picked, they count the picks, and they never change afterwards. A starter is marked as neglected exactly when none has fewer votes. The only pick in a guest's view of a game is their own.
- **Everyone moves in turn.** Only an insider casts or changes their own pick, and only before the tallies. Only the latecomer asks for another round or guesses, and only after them. A game that's over never changes, so there's one guess.
- **The scores add up.** A right guess is worth more the earlier it comes, and each guest's total is the sum of the games that they played to the end.
- **A party is private.** Only its guests are answered when they ask for it, its games or its scores, and only the host when they ask for the pool. A request to join only works with the party's present code.
- **The host is in charge.** Only the host changes or ends the party, removes a guest, starts a game or calls one off. Only the host goes on without an insider, and only without one who has yet to pick.
- **Names and starters don't repeat.** No join or change of name gives two guests at a party names that read the same, and no game deals two starters that do. Deciding which texts read the same is only tested.

The rules in src/rules.stet are also checked on every save, so they cover a mutation that's added later. The other proofs cover only today's queries and mutations. They say nothing of timing, the size of a reply or a call that panics, and they trust Stet's store, sign-in, routing, JSON and random numbers.

The rest is only tested:

- Tests check what the page draws and does, such as the highlights, and keeping the host's changes through an outage.
- Tests check that a topic keeps its wording and its starters, which names are refused, and which candidates and starters are dealt.
- Tests check that no other route gives away a secret or lets a stranger in, and that a fair start or a fair change to a party is accepted.
- Tests play out races, lost replies and crashes, and open the data that four older builds saved.

## Known limits
- Nobody takes over from an absent host. If the game is waiting for her, nobody else can go on without her or call it off, and its players can't leave the party until she's back.
- A game with just two insiders can't go on without either. Each can also work out the other's pick from the tallies, even if there were more of them when they picked. With any number, the tallies give the picks away if everyone agrees.
- Nothing stops an insider from telling, even one whom the game has gone on without. The host doesn't approve who joins, so a latecomer could seat a second account as an insider before the game starts.
- A host who is late knows which topic each starter belongs to, and anyone can read a pack's starters by adding it to a party of their own.
- The first screen that a page loads is sent compressed, so an eavesdropper might learn the elephant from an insider who reloads dozens of times in one game.
- Past games show each player's present name, so even a removed guest can change what the score sheet calls them.
- Some texts look alike and still count as different. Examples are a Latin "o" and a Cyrillic "о", "I" and "l", "Bo" and "Ｂｏ", the Turkish "IŞIK" and "Işık", and two emoji with and without a joiner. A topic, a starter or an older name can also be written backwards after a direction mark, and such a name can turn the text after it backwards too.
- A list that's dragged into the topic field, and not pasted, becomes one topic. Backspace in the empty field opens the last topic, so whatever is typed over that one gets its starters.
- "Your move" may not appear in a browser tab's title while that tab is hidden.
- An account has no email address, so a forgotten password can't be reset. There's no admin either.
- Anyone who can reach the server can sign up, as often as they like. Someone can be at 50 parties, and a party can have 500 games, so one account can store about 530 MB.

## Putting it online
Read the known limits first, since anyone who can reach the server can sign up. `stet release` writes the server, with the page in it, to out/. Stet's pages are experimental. Back up before you upgrade, since an older release may not open a newer one's data.

For a hosting service, run `stet release --verify --target x86_64-linux-gnu` and then `stet deploy docker`, which adds a Dockerfile and out/backup. **Verifying a release and `stet deploy` both need Stet's extra tools,** which are a separate download from the same place as Stet. Ship everything in out/, and give it these settings:

- HOST=0.0.0.0 serves other machines, and PORT is 8080 by default. HOSTS lists the names that people call it by, separated by commas, such as elephant.example.com. The server refuses any other, apart from an address or a local name such as localhost.
- STET_BEHIND_PROXY=https says that a proxy in front of it handles TLS. With no proxy, as on the Wi-Fi at a party, set it to `none`. Passwords and cookies then travel unencrypted.
- DATA is the folder that it saves in, which has to be on a disk that lasts. After the first start, set DATA_THERE=1, so that it won't start empty if that disk is missing. Back it up with `out/backup --from FOLDER --to NEW_FOLDER`, and never with cp. Whoever can read that folder can read the elephants and the picks.

## Reading the code
NOTES.md has the rest of the rules, and AGENTS.md says how to work here. Start at src/round.stet and src/game.stet, which are the game, and src/dealer.stet, which deals it. Then read src/access.stet and src/rules.stet, which say who may see and change what, and src/secrecy.stet, which proves that the elephant stays secret. The page starts in site/src/app.stet, and site/src/outbox.stet keeps the host's changes until they're saved.

The page uses the starter's look, and Stet's data_table, tabs, menus, dialog, toasts, avatar, icons and list_keys. It leaves out combobox's MultiSelect, which ends an entry at every comma, semicolon or tab, so site/src/chip_field.stet draws the topics' chips itself. The question before going on without someone is an AlertDialog, since `dialog.confirm` would vanish if they picked meanwhile. The page has nothing to drag, upload or zoom, so it leaves out the parts for those.

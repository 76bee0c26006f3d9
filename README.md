# Don't Mention the Elephant

A party game for 3 to 12 friends, each on their own phone. One arrives late, and everyone else knows the awkward subject. Each round, the insiders privately pick the conversation starter that's furthest from it. The latecomer sees only the tallies, with the neglected starters highlighted, and either asks for another round or names the elephant from eight candidates. The sooner they get it, the more everyone scores. If an insider wanders off, the host can go on without them, so long as two insiders are left. Nobody takes over from an absent host, though. If the game is waiting for her, nobody else can go on without her or call it off, and its players can't leave the party until she's back.

    stet run --watch    # serves it at http://127.0.0.1:8081, with no settings and no data
    stet test           # runs the tests; add --scripts to play on the built server too
    stet prove          # proves the claims

Create an account, throw a party, add topics and share the link. Type a topic and press Enter, or paste a list with one topic to a line. Each topic can have up to three starters of its own, and a built-in deck fills any gaps. To try it alone, use three browser profiles. The tests and `stet run --watch` need Node 22.15 or later.

NOTES.md has the rules. To read the code, start at src/round.stet and src/game.stet, which are the game, and src/dealer.stet, which deals it. Then read src/access.stet and src/rules.stet, which say who may see and change what. src/secrecy.stet proves that the elephant stays secret. The page starts in site/src/app.stet, and site/src/list_changes.stet keeps the host's changes until they're saved.

## What's proved
These are about what the server saves and answers. What the page does with that is only tested.

- **The secret.** Until the guess, and for good if the game is called off, only its insiders are told the elephant. Anyone else who asks for the game gets the same answer or refusal, whichever candidate it is. That covers the latecomer, onlookers, strangers and anyone whom it has gone on without. Until then it doesn't affect anyone's score board either, or which topics the next game avoids. The compiler checks that no other code reads an elephant, but it wouldn't notice a new query or mutation in src/games.stet, src/scores.stet or src/moves.stet misusing one. This says nothing of timing, of the log or of the size of an insider's replies.
- **The draw.** The elephant is one draw among the eight, made after the candidates and the first starters are dealt. It's never drawn again, and the game is saved just as it was dealt and drawn. That each of the eight is equally likely rests on the system's random numbers.
- **The starters.** The deal never looks at the elephant. No game has two starters that read the same, and none changes once it's dealt. A game keeps the starters that its candidates had when it began. Until the guess, and for good if it's called off, it shows the starters that were dealt, and not the others or whose they are. Afterwards it names, under each starter, just the candidates that had one that reads the same. Changing one topic's starters adds or removes no topic, and leaves the other topics' starters alone. Which starters a round gets is only tested, and so is the shuffle that keeps their order from showing where they came from.
- **The tallies.** A guest is sent a round's tallies exactly when all of its insiders have picked. Each is the count of that starter's picks, and a starter is marked as neglected exactly when none has fewer. Tallies that have appeared never change. The pick that a guest is shown is their own, and the elephant is the real one.
- **The start.** Only the host starts a game, and only once the last is over. Its players are just the guests who aren't sitting out, each listed once. Its latecomer is the one whom the host chose, and its candidates are topics of the pool, word for word.
- **The moves.** A pick is accepted exactly when an insider sends it for the open round. A guess, or a request for another round, is accepted exactly when the latecomer sends it after that round's tallies, and there's no seventh round. The pick or the guess that's saved is the one that was sent. Nobody changes someone else's pick, or any pick once the tallies are in, and nobody guesses or asks out of turn.
- **Going on without someone.** A request is accepted exactly when the host sends it for the open round, about an insider who has yet to pick, and two other insiders are left. It takes just that person out of the game, marks them as sitting out, and changes no pick, starter or other game. One that's refused changes no game and no guest list. A game's insiders change in no other way, so nobody gets back in. Every guest is told whom it went on without, and from which round. The names in that list, and the reason for a refusal, are only tested.
- **One guess.** A game that's over never changes, and nor does any game's elephant, latecomer or candidates. They're only deleted with their party.
- **The score.** A game is worth its round's prize if the guess was right, and otherwise nothing. An earlier round's prize is always larger. Every guest is shown that same worth, and each one's total is the sum of the games that they played to the end, as insider or latecomer.
- **The party.** Only its guests are answered when they ask for it, its games or its scores, and only the host when they ask for the pool. Only the host changes or ends it, removes another guest or calls off a game. Nobody is added or renamed by someone else, joins a full party, or leaves or is removed while they're playing. A party that ends leaves no guests, games or elephants behind. Nobody who is at 50 parties joins or throws another, and no party starts a 501st game.
- **The names.** No join or change of name gives two guests at a party names that read the same, though an older party may already have such a pair. A new name that's given on joining a party is saved as it was given. That's only tested for signing up and for a change of name. Every new name that's saved has passed the check in src/legibility.stet. That the check refuses just the names that are blank or have a control character, a line break or a direction mark is only tested.
- **The code.** A request to join a party, or to see its invitation, only works with the code that the party has now. That no other request lets a stranger in is only tested. A request to change the code is accepted exactly when the host sends it. The party then has a different code, and its topics, guests and games stay as they were. Removing a guest changes it too. That an old code is never drawn again rests on the system's random numbers.

"Read the same" means that share/sameness.stet finds no difference, apart from capitals, spaces and invisible marks that aren't part of an emoji. That's only tested. These can still look alike, and count as different:
- Letters from two alphabets, such as a Latin "o" and a Cyrillic "о", and characters that resemble others, such as "I" and "l", or "Bo" and a full-width "Ｂｏ".
- Turkish capitals, as in "IŞIK" and "Işık".
- Two emoji with and without a joiner between them, if the device has no single picture for the pair.
- A topic or a starter that's written backwards after a direction mark. So can a name that was saved before those were refused, and it can turn the text after it backwards too.

The rules in src/rules.stet say what may change, and who may change it. They're also checked on every save, and cover mutations that are added later. The other proofs cover only today's queries and mutations, so a new one needs claims of its own. No proof says anything of a call that panics, and all take Stet's store, sign-in, routing and JSON on trust.

## What's only tested
- Everything that the page draws and does, including the highlights, and that the longest words wrap on a phone.
- That the whole server keeps its secrets, on every route. It's run twice with a different elephant, pick, topic or starter, and an outsider's replies are compared. The tallies can still give a pick away, as when everyone agrees.
- That the size of an insider's view doesn't change when the latecomer's name matches the elephant. The compiler checks that the server compresses no reply to a query or a mutation. The library still compresses a page's first screen, so an eavesdropper might learn the elephant from an insider who reloads dozens of times in one game.
- That no route lets a stranger or a removed guest into a party, that no other reply gives the pool away, and the rest of what an invitation shows.
- That a fair start, call-off, change of name, or change to the guest list, the pool or a topic's starters is accepted. Generated evenings compare those, and every move, with a plain model.
- The deal: which candidates and starters come up, whose turn it is to give one, how the deck fills in, and that 4,000 draws and orders look fair. That a game has eight different candidates, at least two insiders and at most six rounds is checked whenever one is made or changed.
- That a topic keeps its wording on its way into the pool and onto the screen, and that a pasted list gives no more topics than it has lines. Also that each one is saved or shown as unsaved, and which ones count as repeats.
- The same for a topic's starters. Also that they follow a correction however many tries it takes, what a pack adds, and that no other reply has one that hasn't been dealt.
- That the host's latest change to a topic or a starter wins, whenever an outage begins or ends, and that her choice of latecomer lasts until its game.
- That the score sheet lists every finished game, the order of its guests, the names that are shown, whose turn it is to be late, the limits on the pool, and the invitation codes, including their length, how they're tidied and that there are too many to guess.
- That names count as the same just when topics would, what a refusal of a name or a username says, and that a full party says so first.
- That an older party, with two guests of one name and a code of eight letters, still opens and plays, and so do those from before topics had starters, before a game could go on without someone, and before invisible marks were ignored.
- Races, in about 200 orders each, and lost replies, crashes and restarts.

Nothing stops an insider from telling, even one whom the game has gone on without, or a latecomer from seating a second account before the game starts. In a round with two insiders, each can work out the other's pick from the tallies. A host who is late knows whose the starters are, and anyone can read a pack's by adding it to a party of their own.

## Stet's parts
The page uses the starter's look, data_table, tabs, menus, dialog, toasts, avatar, icons and list_keys. It leaves out combobox's MultiSelect for the topics and starters, since that ends an entry at every comma, semicolon or tab, and has no setting to stop it. So site/src/chip_field.stet draws the chips itself. The question before going on without someone is an AlertDialog, since `dialog.confirm` would vanish if they picked meanwhile, and the host wouldn't be told why. It has nothing to drag, upload or zoom, so it leaves out the parts for those.

## Putting it online
**Anyone who can reach the server can sign up,** as often as they like, and one account can store about 530 MB. That's 50 parties of 500 games, each with twelve players and the longest topics and starters, at 21 KB a game.

Stet's pages are experimental. Run `stet accept` after any change to the saved types, and `stet release` to write the server, with the page in it, to out/. A release from before a game could go on without someone can't open this one's data, so back up before you upgrade.

For a hosting service, run `stet release --verify --target x86_64-linux-gnu` and then `stet deploy docker`, which adds a Dockerfile and out/backup. Ship everything in out/, and give it these settings. It sends no mail, and has no admin.
- HOST=0.0.0.0 serves other machines, and PORT is 8080 by default. HOSTS lists the names that people call it by, separated by commas, such as elephant.example.com. The server refuses any other, apart from an address or a local name such as localhost.
- STET_BEHIND_PROXY=https says that a proxy in front of it handles TLS. With no proxy, as on the Wi-Fi at a party, set it to `none`. Passwords and cookies then travel unencrypted.
- DATA is the folder that it saves in, which has to be on a disk that lasts. After the first start, set DATA_THERE=1, so that it won't start empty if that disk is missing. Back it up with `out/backup --from FOLDER --to NEW_FOLDER`, and never with cp. Whoever can read that folder can read the elephants and the picks.

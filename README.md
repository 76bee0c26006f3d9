# Don't Mention the Elephant

A party game for 3 to 12 friends, each on their own phone. One arrives late, and everyone else knows the awkward subject. Each round, the insiders privately pick the conversation starter that's furthest from it. The latecomer sees only the tallies, with the neglected starters highlighted, and either asks for another round or names the elephant from eight candidates. The sooner they get it, the more everyone scores.

    stet run --watch    # serves it at http://127.0.0.1:8081, with no settings and no data
    stet test           # runs the tests; add --scripts to play on the built server too
    stet prove          # proves the claims

Create an account, throw a party, add topics and share the link. Type a topic and press Enter, or paste a list with one topic to a line. To try it alone, use three browser profiles. The tests and `stet run --watch` need Node 22.15 or later.

NOTES.md has the rules. To read the code, start at src/round.stet and src/game.stet, which are the game, and then src/access.stet and src/rules.stet, which say who may see and change what. The page starts in site/src/app.stet.

## What's proved
- **The secret.** Only one function can read a saved elephant. It gives one only to a guest of that party, and only if they're an insider of that game or the guess has been made. So the latecomer isn't shown it before guessing.
- **The tallies.** A round has tallies exactly when all of its insiders have picked. Each is the count of that starter's picks, and a starter is marked as neglected exactly when none has fewer.
- **One guess.** No mutation changes a game that's over, or any game's elephant, players or candidates, except to delete it with its party. Only the latecomer guesses or asks for a round, and only after the tallies.
- **The picks.** No mutation changes another insider's pick, or any pick once the tallies are in.
- **The score.** A game is worth its round's prize if the guess was right, and otherwise nothing. An earlier round's prize is always larger.
- **The party.** Only the host changes it, removes another guest, or starts or calls off a game. A game starts only once the last is over. Nobody is added or renamed by someone else, or joins a full party.

The rules about changes are also checked on every save. The proofs take Stet's store and sign-in on trust.

## What's only tested
- Everything that the page draws and does, including the highlights.
- That a fair move gets through the server, and that insiders are shown the elephant.
- That strangers see nothing of a party, and that no reply shows another person's pick. The tallies can still give one away, as when everyone agrees.
- The deal: which candidates and starters come up, and that any of the eight can be the elephant. That a game's eight are different is checked whenever one is made.
- That a topic keeps its wording in the pool, among the candidates and at the reveal, and that a pasted list gives no more topics than it has lines.
- Each guest's total, whose turn it is to be late, the pool of topics and the invitation codes.
- Races, lost replies, crashes and restarts.

Nothing stops an insider from telling, or a latecomer from seating a second account before the game starts.

## Stet's parts
The page uses the starter's look, data_table, tabs, menus, dialog, toasts, avatar, icons and list_keys. It leaves out combobox's MultiSelect for the topics, since that ends an entry at every comma, semicolon or tab, and has no setting to stop it. So site/src/topic_field.stet draws the chips itself. It has nothing to drag, upload or zoom, so it leaves out the parts for those.

## Putting it online
Stet's pages are experimental. Run `stet accept` after any change to the saved types, and `stet release` to write the server, with the page in it, to out/.

For a hosting service, run `stet release --verify --target x86_64-linux-gnu` and then `stet deploy docker`, which adds a Dockerfile and out/backup. Ship everything in out/, and give it these settings. It sends no mail, and has no admin.
- HOST=0.0.0.0 serves other machines, and PORT is 8080 by default. HOSTS lists the names that people call it by, separated by commas, such as elephant.example.com. The server refuses any other, apart from an address or a local name such as localhost.
- STET_BEHIND_PROXY=https says that a proxy in front of it handles TLS. With no proxy, as on the Wi-Fi at a party, set it to `none`. Passwords and cookies then travel unencrypted.
- DATA is the folder that it saves in, which has to be on a disk that lasts. After the first start, set DATA_THERE=1, so that it won't start empty if that disk is missing. Back it up with `out/backup --from FOLDER --to NEW_FOLDER`, and never with cp. Whoever can read that folder can read the elephants and the picks.

# Reviews

## 2027-01-07, at d77ac6c
All of this was run on the built server, over real sockets. Both bugs take a crowd, from at least a few
addresses. I found none in the rules of play, or in `who` and `sign`.

### Bugs, worst first
**1. A crowd's calls can cut a rider off, and lose their replay.**
- Input: start a new paddock with `STET_MEMORY=64M`, where it admits 256 connections. ann types
  `ride clover`, `l` and `r`. Then 240 others, 55 to an address and with `SO_RCVBUF` at 1,024, give a
  name, type `watch clover` and stop reading. A heckler types `watch clover` and ten calls of 990 "x",
  quits, and comes back under a new name, until a call resets his connection. That was the 305th call,
  in under a second. ann, who has read everything, now types `f`.
- Right: her lean is played and she rides on. Nobody else can knock her off (rule 6 in NOTES.md), and
  those who fall behind only miss news.
- Seen, both times: her connection was reset with no message, and `replay ann` said "ann hasn't
  finished a ride yet." The server stayed up, and logged "task stopped: Memory".
- With `STET_MEMORY=256M`, and 1,000 such players and the heckler at the fence, ann rode on until she
  fell. Then she was cut off without being shown the fall or its replay (rule 3), though it was saved.
  A newcomer who then typed `ride nettle` was cut off too.
- It doesn't take players who stop reading. At 64M, 240 spectators who read all the time each made one
  call of 990 "x" at the same moment, and 51 of them were cut off.

**2. When a large crowd calls at once, a rider's lean waits for up to minutes.**
- Input: set no memory limit. ann is riding Clover, and N spectators watch it and read all the time.
  Each makes one call at the same moment, and ann leans within three seconds.
- Right: her lean is answered in a moment. README.md said that calls can't hold up a rider's leans.
  The server admits about 15,000 players, and each of these made only one call.
- Seen: the waits below. The ride went on afterward, even where the wait outlasted her time to lean.

  | N | Letters in a call | Her ride | Her lean was answered after |
  |-|-|-|-|
  | 1,000 | 60 | trial | 11 s |
  | 2,000 | 30 | trial | 38 s |
  | 4,000 | 30 | trial | 129 s |
  | 4,400 | 30 | ordinary | 162 s |

  With 60 spectators, who each made ten calls of 990 letters, it was 0.1 s.

### Known gaps that could hurt a player, for the owner to decide
- **Names can fill the server.** There's no cap on them, and what each leaves is never dropped. At 16M,
  some 7,600 names that asked for ten rides each had others' rides called off with "That tick may not
  have been saved". One address may bring 2,880 names a day. At 64M, 46,000 names took 33 MB.
- **Anyone can take an absent player's name.** A stranger came as ann and rode one tick, which replaced
  her replay.
- **One person can hold the whole herd.** Six connections from one address took all six brooms, and
  each needs only a lean every two minutes.
- **Words still reach a rider on trial, as names.** Signs are hidden, but a friend who arrived as
  `notleft` was in the rider's `who` at once. This bears on the open question in NOTES.md.
- **A rider can study from a second connection,** and so earn trust and rank with no risk.
- **A crash loses the replay of a ride in progress,** so its seals can never be checked.

### What else I tried, and found right
- 26,000 leans by 15 players, among swaps, trials, signs and kills, against a model of my own. It checked
  catches, grip, trust, the counts in replays, seals, scores, the boards of trials and `who`.
- 1,200 visits, 20 at a time, that sent commands in bulk and then quit, hung up or were reset. No sign
  was in another's row, and nobody was left in `who` or on a broom.
- Signs and calls with joined emoji, combining marks, Unicode spaces, marks of direction, control
  characters and bad UTF-8. Signs of 60 and 61 characters, lines of 1,000 and 1,001 bytes, and names
  such as `post`, `who` and `after`.
- The 20 seconds and the two minutes on a real clock, and spectators who were silent for five minutes.
- A kill during a trial, a second server on the same folder, a folder behind a link, each saved file
  cut short, and a disk that refuses writes.

## 2027-01-07, a second review, at 18fea57
This looked where the review above didn't: a store that's filling up, many addresses, failing disks and
lost networks. All of it was run on the built server, over real sockets. The code hasn't changed since
that review, so its two bugs are still open. I didn't try them again.

### Bugs, worst first
**1. After a rush from many addresses, nobody can get in, long after the rush is over.**
- Input: on a new paddock, 2,500 names each ride all six brooms, with 12 random leans and `off` for
  each ride. Restart it with `STET_MEMORY=16M`. The log says that 9 MB is in use, and that writes are
  refused at 12 MB. Then 16,000 addresses each give a new name and `quit`, and all are welcomed. Wait
  45 seconds, and give the name `bo` from any address, with nobody else connected.
- Right: "Welcome, bo." Each address made one arrival and earned it back in 30 seconds, so its count
  is dropped (NOTES.md). No other address pays for it (rule 7), and counting arrivals never fills the
  server's memory (rule 9). Even with no room to count him, bo is owed "The paddock is full."
- Seen, all three times: bo was asked his name, and then his connection was reset with no message. So
  was every newcomer's, and it was no better after eight minutes, the longest that I waited. The log
  said "task stopped: Memory". A player who was already in could still ride and save. A restart on the
  same folder, with the same limit, let people in at once.
- It took a store that was over half of the memory limit, and thousands of addresses:

  | Limit | Names that had ridden | Addresses in the rush | Newcomers afterward |
  |-|-|-|-|
  | 16M | 1,500 | 16,000 | welcomed |
  | 16M | 2,500 | 4,000 | welcomed |
  | 16M | 2,500 | 16,000 | reset |
  | 16M | 3,200 | 5,000 | reset |
  | 16M | 3,700 | 10 | welcomed |
  | 64M | 15,000 | 65,000 | welcomed |
  | 64M | 18,000 | 30,000 | welcomed |
  | 64M | 18,000 | 65,000 | reset |

### Known gaps that could hurt a player, for the owner to decide
- **A player whose network drops can be kept out of their own name for a quarter of an hour.** ann was
  riding Clover with a sign up when her end began to discard every packet. She slid off after two
  minutes, but stayed in `who`, at the fence and with her sign, for nearly 18. Giving her name again got
  "Someone called ann is here already." after 0, 5, 10 and 15 minutes. A spectator who was sent news
  stayed for nearly 16 minutes, and one who was sent nothing for 3. NOTES.md allows this, since someone
  has only left once the server finds that their connection has ended.
- **A study with too few leans hides a trick, and so can give the wrong advice.** On a new paddock, ann
  rode Hemlock five times, leaning `l`, `l`, `r`, `r` over and over. `brooms` says that Thistle remembers
  the "last 1 lean", and `study thistle ann after l` put left first, under "bucks against the first of
  these that fits". But after her `l`, `l`, Thistle expected right, by a trick from Hemlock.
  `study thistle ann after ll` showed that trick, and nothing in the shorter study hinted at it.

### What else I tried, and found right
- Two million leans by six riders at once, through 19 kills and shutdowns and the rewrites of the log.
  No lean that had been shown was lost, and the slowest was answered in 44 ms.
- A disk whose syncs fail now and then, under six riders. The counts were exact, and so were the replays
  of 6,590 falls. Also a full disk that gets room again, and syncs that take up to 3 seconds at shutdown.
- The data folder removed, moved or overwritten while in use. Saves were refused and logged, though
  after a move a few first went to the moved folder. Also a restart on a store that's full.
- `who` and a shutdown with 14,000 spectators, and a rider's leans while 5,000 connections that hadn't
  given a name sent blank lines.
- IPv4 players on an IPv6 socket, who are each counted by their own address, and the limit for `::1`.
- Every Unicode code point in a sign, odd spaces around commands, names such as `ann` beside `anna`,
  and first lines that are HTTP, telnet's options or a byte order mark.
- A whole ride sent at once on a half-closed connection, leans sent ahead among calls, half a line
  during a trial or while news arrives, and a server that's paused for 23 seconds during a trial.

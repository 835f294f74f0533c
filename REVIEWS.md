# Reviews

## 2027-01-07, at d77ac6c
All of this was run on the built server, over real sockets. Both bugs take a crowd, from at least a few
addresses. I found none in the rules of play, or in `who` and `sign`.

### Bugs, worst first
**1. A crowd's calls can cut a rider off, and lose their replay.**
- Input: start a new paddock with `STET_MEMORY=64M`, where it admits 256 connections. ann types
  `ride clover`, `l` and `r`. Then 240 others, 55 to an address and with `SO_RCVBUF` at 1,024, give a
  name, type `watch clover` and stop reading. A heckler types `watch clover` and ten calls of 990 "x",
  quits, and comes back under a new name, until a call resets his connection. That was the 305th call,
  in under a second. ann, who has read everything, now types `f`.
- Right: her lean is played and she rides on. Nobody else can knock her off (rule 6 in NOTES.md), and
  those who fall behind only miss news.
- Seen, both times: her connection was reset with no message, and `replay ann` said "ann hasn't
  finished a ride yet." The server stayed up, and logged "task stopped: Memory".
- With `STET_MEMORY=256M`, and 1,000 such players and the heckler at the fence, ann rode on until she
  fell. Then she was cut off without being shown the fall or its replay (rule 3), though it was saved.
  A newcomer who then typed `ride nettle` was cut off too.
- It doesn't take players who stop reading. At 64M, 240 spectators who read all the time each made one
  call of 990 "x" at the same moment, and 51 of them were cut off.

**2. When a large crowd calls at once, a rider's lean waits for up to minutes.**
- Input: set no memory limit. ann is riding Clover, and N spectators watch it and read all the time.
  Each makes one call at the same moment, and ann leans within three seconds.
- Right: her lean is answered in a moment. README.md said that calls can't hold up a rider's leans.
  The server admits about 15,000 players, and each of these made only one call.
- Seen: the waits below. The ride went on afterward, even where the wait outlasted her time to lean.

  | N | Letters in a call | Her ride | Her lean was answered after |
  |-|-|-|-|
  | 1,000 | 60 | trial | 11 s |
  | 2,000 | 30 | trial | 38 s |
  | 4,000 | 30 | trial | 129 s |
  | 4,400 | 30 | ordinary | 162 s |

  With 60 spectators, who each made ten calls of 990 letters, it was 0.1 s.

### Known gaps that could hurt a player, for the owner to decide
- **Names can fill the server.** There's no cap on them, and what each leaves is never dropped. At 16M,
  some 7,600 names that asked for ten rides each had others' rides called off with "That tick may not
  have been saved". One address may bring 2,880 names a day. At 64M, 46,000 names took 33 MB.
- **Anyone can take an absent player's name.** A stranger came as ann and rode one tick, which replaced
  her replay.
- **One person can hold the whole herd.** Six connections from one address took all six brooms, and
  each needs only a lean every two minutes.
- **Words still reach a rider on trial, as names.** Signs are hidden, but a friend who arrived as
  `notleft` was in the rider's `who` at once. This bears on the open question in NOTES.md.
- **A rider can study from a second connection,** and so earn trust and rank with no risk.
- **A crash loses the replay of a ride in progress,** so its seals can never be checked.

### What else I tried, and found right
- 26,000 leans by 15 players, among swaps, trials, signs and kills, against a model of my own. It checked
  catches, grip, trust, the counts in replays, seals, scores, the boards of trials and `who`.
- 1,200 visits, 20 at a time, that sent commands in bulk and then quit, hung up or were reset. No sign
  was in another's row, and nobody was left in `who` or on a broom.
- Signs and calls with joined emoji, combining marks, Unicode spaces, marks of direction, control
  characters and bad UTF-8. Signs of 60 and 61 characters, lines of 1,000 and 1,001 bytes, and names
  such as `post`, `who` and `after`.
- The 20 seconds and the two minutes on a real clock, and spectators who were silent for five minutes.
- A kill during a trial, a second server on the same folder, a folder behind a link, each saved file
  cut short, and a disk that refuses writes.

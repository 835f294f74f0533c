# Notes

## What must always hold
1. A broom picks its buck before it sees my lean, and can't change it afterward. Until I've leaned,
   the server tells me nothing of that buck but a seal that I can't read. That seal is the first 32
   digits of the SHA-256 of the text that `seals` shows afterward.
2. A broom never makes a prediction up. Each comes from leans that it felt itself, or that a
   stablemate felt and taught it.
3. Every fall ends with a replay that names a habit which really caught me, with the true counts.
4. A broom never forgets a lean, a catch or a trick, whoever rides it next, and even if the server
   restarts.
5. Trust comes from long rides alone, and I never lose what I've earned.
6. While I ride a broom, nobody else can ride it, lean for me or knock me off. However many others
   call, and for however long, I keep my connection, my ride and its replay, and my lean doesn't wait
   for them to stop.
7. If a study after some leans gives no warning, it shows first what the broom expects after any ride
   that ends in them.
8. While my trial lasts, the server lets nobody study that broom, and passes me nothing that another
   player has written but their name.
9. A score is the ticks that I really stayed on in one trial, and my best never goes down, even if
   the server restarts.
10. Only I can put up, change or take down my sign, and it never outlasts my visit.
11. `who` never shows someone who has left, or puts someone where they aren't.
12. I hear my news in order. A class of 60 misses none of ten short calls each, or of any burst that
    fits in the 64 KB that a place keeps. Beyond that they may miss some, and whoever misses news is
    told so.
13. However often someone reconnects, their address never makes more arrivals than the limit allows.
    No other address pays for it, and the limit never ends a ride or a visit that has begun.
14. Counting arrivals never fills the server's memory, and neither a rush that's over nor a connection
    that's dead keeps me out for long.

## Other rules

### Predictions and studies
- A habit only predicts if one lean leads the others. If none that fits does, the broom hovers and
  catches nobody.
- A habit's sureness is (count of its lean + 2) / (all its counts + 6), compared exactly. A tie goes
  to the longer pattern, and then to the rider's own habit. `study` rounds it down to a percentage.
- A pattern never runs from one ride into the next.
- A study lists 12 habits at most, and counts the others.
- A study after some leans ends with a warning if a habit about that rider or anyone favors a lean, and
  has a longer pattern that ends with them. It asks for as many leans as the longest such pattern has.

### The shed
- In the shed, each broom teaches its two best tricks against anyone, and its two best against the
  player who just rode or swapped. A tie goes to the longer pattern, and then to the first by the
  alphabet. A stablemate that's out on a ride misses that exchange. If both rides end together, the
  brooms meet once, as the second comes in.
- A broom that's mounted while it may be hearing a trick waits for that before it picks its first buck.
- A trick replaces its teacher's earlier telling. It may be longer than the learner's memory, and the
  learner counts that pattern from then on.

### The end of a ride
- In finding the habit to blame for a fall, catches of the same lean after the same pattern count
  together, whether they came from the rider's counts or anyone's. The counts that are shown are those
  from before its last catch, tricks included.
- A verdict says "riders in general" where the counts are everyone's, since "riders" may be a name.
- Leaving, running out of time to lean, or a shutdown is a dismount and not a fall. The ride's replay
  is kept. A shutdown only waits about five seconds for the disk, and then that's a failed save.
- A crash or a failed save ends a ride with no replay. Its saved ticks, trust and score are kept.
- Only each rider's latest ride is kept for `replay` and `seals`. Anyone may see it. A ride with no
  lean leaves no replay, and no tricks are shared after it.
- `seals` shows 32 digits even for a ride from when seals had 16. Its rider saw the first 16.

### Trials and ranks
- `trial` is refused wherever `ride` is, in the same words, and only then for lack of trust.
- A ride or a trial lasts from when its broom is taken until it's free again, and `who` has its rider
  riding for all that time.
- News that hadn't been sent to a rider when their trial began, such as an earlier call, waits until
  it's over.
- A rider on trial who studies any broom is told only "You can't study from up there." Everyone else
  who studies a broom on trial is told that it is, even if they're on an ordinary ride.
- A best rises with each tick that's saved, so the boards show a trial that's still going on. For a
  tie, a number is reached on that tick. Equaling your own best doesn't change your place.
- A trial that a failed save calls off is told the score of the ticks before that one. If that tick
  turns out to have been saved, it counts on the boards.
- `ranks` lists ten riders, by the brooms that they've tamed, then by their trust, and then by name.

### Calls, signs and news
- A call is heard by those beside the same broom, or by those at the fence if that's where the caller
  is. A ride's end puts its rider back at the fence.
- ASCII spaces, including tabs, are dropped from around a call or a sign.
- A connection may ride, begin a trial, swap or call 10 times in a burst, and then once a second. A
  call that's refused for noise counts as one of those.
- When the server is busy, those who aren't riding are served in the order that they began to wait, a
  line at a time, with their news before the reply. That includes newcomers. A rider waits for none of
  that, whatever they type.
- Someone who falls behind misses the oldest of their news, and the notice comes in its place.

### Coming and going
- A name is 1 to 16 letters or digits, in any case. It can't be a broom's, or `anyone`, `help` or `quit`.
- A name that's badly formed or already here is told so, even if its address has no arrival left.
- Someone who has yet to give a name is disconnected after five minutes of silence.
- An address's count is dropped once it has earned every arrival back. A restart drops them all.
- The server counts one address for each KB of its memory limit, or if that's fewer, one for each 200
  bytes that the store could still grow by, but at least 256. Beyond that, a new address is told "The
  paddock is full. Try again soon." until some counts are dropped.
- Any newcomer is told the same while data takes three quarters of the memory limit. Once ten are in,
  they're also told so unless there's 32 KB to spare for each of those.
- A line of over 1,000 bytes ends the connection.
- A connection ends if the server has waited a minute for it to read anything, or is still waiting to
  send to it when its rider's time to lean is up. Calls made during a ride never make it wait.
- The minute in which someone has to take what they're sent starts again when their ride ends, and
  with each line that they type. After five seconds of it, their news waits until they read or type.
- Someone has left once the server reads their `quit`, or finds that their connection has ended. If
  they were riding, their name and their broom stay taken until that ride is saved.

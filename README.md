# The Unbroken Brooms

This is a game about taming six flying brooms that learn your habits. On each tick of a ride, the broom
commits to a buck against the lean that it expects, and then you lean left, right or forward. If it
guesses right too often, you fall, and a replay shows which habit gave you away. Your aim is to be hard
to predict, since long rides earn a broom's trust and in the end tame it.

The game runs on a TCP server, which is called the paddock. Many people can play at once with any
line-by-line client, and those who aren't riding can watch and call out advice.

## Your first ride
Build the server and start it from the top of this project:

    stet build
    tmp/main --listen 127.0.0.1:7000 --data data

In a second terminal, connect to it:

    nc 127.0.0.1 7000

The server asks for your name. Give the name `ann`, and it lists the commands, as `help` does at any
time. Then mount the broom called Thistle, and lean left and right by turns. Here is all that you type:

    ann
    ride thistle
    l
    r
    l
    r
    l
    r
    l

Before each lean you're shown the tick, your grip and a seal, which is a fingerprint of the buck that
the broom has already picked. Thistle soon learns your pattern, and on a new paddock the ride ends like
this:

    Thistle throws ann into the hay on tick 7!
    --- Replay: ann on Thistle ---
    tick  lean     expected       L    R    F  counted for
       1  left     -
       2  right    left           1    0    0  ann at any time
       3  left     -
       4  right    left           2    1    0  ann at any time
       5  left     left !!        1    0    0  ann after R
       6  right    right !!       0    2    0  ann after L
       7  left     left !!        2    0    0  ann after R
    What gave ann away: leaning left after R, caught on ticks 5, 7.
    By then Thistle knew that ann had done so 2 of 2 times.
    In the shed, Thistle shows Hemlock a trick: watch ann after R (2 catches).
    In the shed, Thistle shows Hemlock a trick: watch ann after L (1 catch).

In the replay, `!!` marks a catch. L, R and F are how often Thistle had counted each lean for the habit
in the last column, where "ann after R" means what ann does after she leans right. You can now ride
again, type `brooms` to meet the rest of the herd, or type `quit` to leave.

## Running a paddock
The brooms' memories, and the players' trust, scores and replays, are saved in the `--data` folder.
Press Ctrl-C to stop the server. It carries on from there when you start it on the same folder, and a
new folder gives you a new paddock.

The server also holds all of that data, which is called the store, in memory. To set a memory limit,
start it with the environment variable `STET_MEMORY`:

    STET_MEMORY=256M tmp/main --listen 127.0.0.1:7000 --data data

Without it, the limit is the container's, or else all of the machine's memory. The server takes about
four connections for each MB of the limit, and the store is full once three quarters of it is in use.

## How to play
- **Stay on.** A lean that the broom expected costs one grip, and with none left you fall. Five clean
  ticks in a row win one back. After 40 ticks, the broom gives up and lands.
- **Know your broom.** It counts what follows each pattern of leans, for you and for all its riders,
  and acts on its surest habit. Clover only knows totals, and Hemlock follows your last four leans.
- **Tame the herd.** Every 10 ticks of a ride earn 1 trust, but the tick that throws you earns none. You
  start with 3 grip, and get 4 once a broom's trust is 3. At 10 it's tame, and gives you 5.
- **Mind the shed.** After a ride, the broom and its stablemate exchange the tricks that have made
  the most catches. So a broom that you've never ridden may know you. `swap` changes who shares a stall.
- **Bring a friend.** A rider can't study. A spectator can `watch nettle`, look up the latest leans
  with `study nettle after llf`, and `call not left!`. A trick can be longer than a broom's own memory,
  so a study says if it needs more leans than you gave.
- **See who's here.** `who` lists riders and then the rest, each by name, with where they are and their
  sign. Anyone who isn't riding or watching is at the fence. It shows 30 at most, and counts the others.
- **Hold up a sign.** `sign Need a caller!` puts up to 60 characters of plain text in your row, and a
  bare `sign` takes them down. A sign stays up as you ride, watch and fall, and goes when you leave.
  Like `who`, it works on a broom too, sends no news, and can be used as often as you like.
- **Check the broom.** After a ride, `seals` shows the text behind each seal. Its SHA-256 begins with
  the 32 digits that you saw before you leaned.

## Trials
Once a broom's trust in you is 3, `trial clover` mounts it for a ride with a score and no advice. The
broom learns, gives trust and shares tricks as on any ride.
- **You're on your own.** You have 3 grip whatever your trust, and 20 seconds for each lean. Nobody can
  study that broom until the trial ends, and no call made meanwhile ever reaches you. Your `who` shows
  no sign but your own. Spectators still see each tick, and hear each other.
- **Each tick that you stay on scores 1,** so the one that throws you doesn't. The score stands however
  the trial ends, even in a crash, and you keep your best on each broom.
- **See where you stand.** `trials clover` lists the ten highest bests on that broom, and `trials` the
  ten highest totals over all six. A tie goes to whoever got there first. If you're further down, your
  own row follows.
- **A trial only shuts out help given through the server while it lasts.** Someone who copied the
  counts beforehand could still work the bucks out. You can also still look at `who`, `brooms`,
  `seals`, the boards and replays, which show other players' names and what they've done.

## Sharing the paddock
- **Names have no password.** Whoever gives yours while you're away rides with your trust and adds to
  your habits and scores. They can't lower your trust or your bests, but they can replace your latest
  replay, and keep you out of that name for as long as they stay.
- **Names are never dropped, and can fill the store.** The habits, trust, scores and latest replay of
  every name that has ridden are kept for good, and only the limit on arrivals holds new names back.
  Once the store is full, a tick that would add to it can't be saved, and that calls off anyone's ride.
- **A tick waits for you.** It's played when you lean, and outside a trial you have two minutes for
  each lean. After that you slide off, which isn't a fall. So a slow rider can keep a broom for up to
  80 minutes a ride.
- **One person can hold all six brooms.** It takes six connections with a name each, and a lean on each
  of them every two minutes.
- **Anyone who isn't riding may study any broom that isn't on trial.** That includes a rider's own
  second connection, so a high rank doesn't show that somebody rode without help.
- **News doesn't wait for ever.** Each broom, and the fence, keeps its latest 64 KB of calls and other
  news. If you fall further behind than that, you miss some and are told so.
- **A lost network ends your visit within five minutes,** and frees your name. If you aren't riding, and
  your end has taken none of what was sent to it for a minute, you're treated as gone. So is a client
  that has stopped reading, once its buffer is full. If you're silent but still read, you may stay for ever.
- **A crowd's calls are limited.** A call that 100 or fewer would hear is never refused for noise. Those
  to more may reach 50,000 listeners in a burst and then 5,000 a second, at each broom and at the fence.
  So a crowd of 1,000 gets 50 calls, and then 5 a second. Beyond that you're told that it's too noisy,
  and nobody hears your call.
- **Riders go first.** On a busy server everyone else waits in line, and a rider doesn't. With up to 4,000
  players, a lean is answered within about a second behind their calls, two behind their `who`, and
  three behind their swaps and mounts. If other programs leave the server only half of a core, it's
  about two seconds behind 2,000 callers, and four behind 4,000. No time is promised for a larger crowd,
  or to someone who isn't riding.
- **Arrivals are limited.** An arrival is a name that the server accepts. One address, or one IPv6 /64
  network, may make 60 in a burst, and earns one back every 30 seconds, up to 60. With none left,
  you're told to try again in a minute, and disconnected. That costs nothing, and those who are
  already in stay in. Someone with many connections or many addresses can still be a nuisance.
  While more addresses are arriving than the server has room to count, new ones are told that it's full.
  A store that takes most of the memory limit leaves room for fewer addresses, and for fewer players.

## What's proved
The proofs take the store and the standard library at their word. They don't rule out a panic, a long
wait or running out of memory. Each proves just what's said here, and
[Where the proofs stop](#where-the-proofs-stop) lists what they leave to tests, under the same headings.

**The buck**
- Your lean is played against the buck that was sealed before the server looked at that lean. Until
  you lean, no command can change that buck, though `off` and `quit` end the ride.
- Each buck has a salt of at least 96 random bits, drawn for that turn. The prompt shows nothing of
  the buck but its seal, and a rider's `study` is never answered. That the seal can't be read rests
  on SHA-256 and the system's random numbers.
- A buck's seal is the first 32 digits of the SHA-256 of its text.
- A lean costs grip only if that buck predicted it. A fall always comes on a catch, and takes at least
  as many catches as the rider's starting grip.

**Predictions**
- A prediction carries exactly the counts that the broom has on record, and names the lean that was
  counted most often.
- Its habit is about this rider or anyone, and fits the ride's latest leans. No habit that fits is
  surer, or wins a tie against it. A broom only hovers if none of them favors a lean.
- Every fall has a habit to blame. It's the one that caught the rider most often on that ride, or of
  those the latest, as the broom knew it at its last catch.

**Memory and trust**
- A lean is sent to the store at most once, and is only shown after the save has succeeded.
- Saving a tick counts its lean once in each of that broom's habits that fit. If you were caught, the
  habit that caught you gains a catch. A pattern longer than the broom's memory is only counted if the
  broom already knows of it. No other habit changes.
- Saving a tick adds 1 trust if it's a tenth tick that the rider stayed on for, between that rider and
  that broom alone.
- A fall or a landing is saved together with its replay. A ride that ends any other way has its replay
  saved afterward, so a crash can lose it.
- The only other saves are a dismount and a swap, and they add no lean, catch, trust or score.
- No saved change lowers a broom's own counts, its catches, or its trust in a rider.
- No saved change loses a trick, and every trick holds only leans that its teacher has felt. This is
  proved for a paddock that began empty and was only changed by this server.

**Riders**
- A ride only begins on a broom that was free, and that has been taken for that player.
- Nobody unseats you by mounting, dismounting or leaving.
- Both of these know a player only by their name.

**Trials**
- A trial begins with no ticks and 3 grip, and marks its broom as on trial. The next three rules hold
  while that mark is there.
- Every study first checks that its broom isn't on trial.
- No call or other news is added to what a rider on trial has yet to be sent, even as the trial ends,
  and what was already waiting is held back.
- Their `who` has no sign but their own.
- Saving a tick of a trial raises that rider's best on that broom to the ticks that they stayed on, if
  that's more. No other best changes, and an ordinary ride changes none.
- No saved change lowers a best.

**Who and signs**
- Only your own `sign` command sets your sign, and only to the words that you gave. Nothing else changes
  it until your name is freed, which removes it.
- `who` agrees with the server's record of who is here and where. It lists nobody who has left, omits
  nobody else unless the list is full, and never puts a sign in another player's row.

**Calls**
- A call is never refused for noise if the server counts 100 listeners or fewer, and one that's refused
  is sent to nobody.

**Arrivals**
- A player is only let in once an arrival has been spent on their name. A name that's in use costs
  none, and nor does being turned away.
- Whoever else comes, an address gets in at most 60 times, and once more for each 30 seconds. While
  there's memory for another player, it's refused for too many arrivals exactly when it has none left.
  It never pays for another's.
- The limit is only checked when someone gives a name, and that changes nothing for those who are in.
- A new address is only counted while there's room, and is only refused a count when that room is all
  in use. Old counts are swept before a newcomer's room is checked, unless that was done in the last
  second.
- These take the address and the time as given, for one run of the server.

## What's checked on every change
The rules against losing counts, catches, trust, best scores or tricks, and against false tricks, also
run before each save, and nothing is saved if one is broken.

## What's only tested
Nothing in this section is proved.

### Where the proofs stop
- **Commands and replies.** The proofs don't cover which command a typed line stands for, or the text of
  any reply but the prompt.
- **The buck.** Tests check that the seal is sent before the lean is read and opens to the same buck,
  that no salt comes twice, and that apart from the seal's digits a rider's commands get the same
  replies whatever the buck is.
- **Predictions.** Tests check that a prediction is made from the broom's latest record, and recount
  the counts behind it from a diary of generated rides.
- **Memory and trust.** Tests check that a tick which was shown survives a crash or a power failure,
  and that a ride which a shutdown or a dropped connection cuts short keeps its replay.
- **Riders.** Tests check that a name belongs to one connection, which frees just that name when it
  ends. It isn't proved that others can't end your ride by some means besides mounting, dismounting or
  leaving.
- **Trials.** Tests check that the broom stays marked until the trial ends, that its rider is afterward
  sent just the lines that were held back, and that no other reply passes them another player's words.
  They also check the places on the boards, the trust that a trial takes, and that its score survives
  a crash or a power failure.
- **Who and signs.** Tests check that the server's record keeps up as players move and leave, even
  while a rider's last ride is being saved, and that a sign does go up and get shown. They also check
  the order of the list, its limit of 30 and the count of the others.
- **Calls.** Tests check the count of listeners, and the limit for crowds of more than 100.
- **Arrivals.** Tests check how much memory is spare, that newcomers do get in after a rush, and that
  the limit goes by the connection's own address and the steady clock. They also check what a player
  who's turned away is told, and that a badly formed name costs no arrival.

### Compared with a plain model
These tests play generated games on both the server and a slow, simple model of it.
- Every line of a replay is the same, and so are the tricks that are shared.
- Scores, their praise and the boards are the same, including ties.
- `who` shows the same as players come, move, sign and go.
- Each player gets their news in order, or is told of a gap.
- A study warns when the model does. With no warning, it shows first what the broom expects after any
  ride that ends in those leans.
- Each address gets the same arrivals.

### Other tests
- Two falls, dismounts, swaps or mounts at once leave the herd as if one had come first.
- Calls which a rider hasn't read don't hold up their leans. This needs a system that reports how much
  a connection has yet to deliver, as Linux and macOS do.
- A lost network frees its player's name in five minutes, and a silent reader stays. This too needs a
  system that reports what's undelivered.
- Calls cost nobody their connection, ride or replay in a full paddock, with a store that's new or
  nearly full. A class of 60 who each make ten short calls at once misses none.
- A lean is answered in the times given above, and no flood of commands, mistakes or names from 2,000
  connections holds it up. The largest crowds and the busy machine are in slow/, which is run by hand.
- During a rush of addresses, each newcomer is welcomed or told that the paddock is full. Others get in
  afterward, and on a new paddock all of 300 do. This doesn't hold if the memory limit is lowered until
  the store and the code don't fit in three quarters of it.
- Tests also cover winning grip back, the grip that trust gives, ranks, swaps, studies, spectators and
  time limits.

## Changing the program
AGENTS.md says where things are and how to run the proofs and tests. NOTES.md has the rules that must
always hold, and the finer ones that this page leaves out.

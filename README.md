# The Unbroken Brooms

A TCP game about taming six flying brooms that learn your habits. Each tick, the broom seals a buck
against the lean that it expects, and then you lean left, right or forward.

    stet build
    tmp/main --listen 127.0.0.1:7000 --data data

The brooms' memories are kept in the `--data` folder. Connect with any line client, such as
`nc 127.0.0.1 7000`, give a name, and type `help` for the commands. On a new paddock, `ride thistle`
and then `l`, `r`, `l`, `r`, `l`, `r`, `l`, one to a line, ends like this:

    Thistle throws ann into the hay on tick 7!
    --- Replay: ann on Thistle ---
    tick  lean     expected       L    R    F  counted for
       1  left     -
       2  right    left           1    0    0  ann at any time
       3  left     -
       4  right    left           2    1    0  ann at any time
       5  left     left !!        1    0    0  ann after R
       6  right    right !!       0    2    0  ann after L
       7  left     left !!        2    0    0  ann after R
    What gave ann away: leaning left after R, caught on ticks 5, 7.
    By then Thistle knew that ann had done so 2 of 2 times.
    In the shed, Thistle shows Hemlock a trick: watch ann after R (2 catches).
    In the shed, Thistle shows Hemlock a trick: watch ann after L (1 catch).

## How to play
- **Stay on.** A lean that the broom expected costs one grip, and with none left you fall. Five clean
  ticks in a row win one back. After 40 ticks, the broom gives up and lands.
- **Know your broom.** It counts what follows each pattern of leans, for you and for all its riders,
  and acts on its surest habit. Clover only knows totals, and Hemlock follows your last four leans.
- **Tame the herd.** Every 10 ticks of a ride earn 1 trust. You start with 3 grip, and get 4 once a
  broom's trust is 3. At 10 it's tame, and gives you 5.
- **Mind the shed.** After a ride, the broom and its stablemate exchange the tricks that have made
  the most catches. So a broom that you've never ridden may know you. `swap` changes who shares a stall.
- **Bring a friend.** A rider can't study. A spectator can `watch nettle`, look up the latest leans
  with `study nettle after llf`, and `call not left!`. A trick can be longer than a broom's own memory,
  so a study says if it needs more leans than you gave.
- **See who's here.** `who` lists riders and then the rest, each by name, with where they are and their
  sign. It shows 30 at most, and counts the others.
- **Hold up a sign.** `sign Need a caller!` puts up to 60 characters of plain text in your row, and a
  bare `sign` takes them down. A sign stays up as you ride, watch and fall, and goes when you leave.
  Like `who`, it works on a broom too, sends no news, and can be used as often as you like.
- **Check the broom.** After a ride, `seals` shows the text behind each seal. Its SHA-256 begins with
  the 32 digits that you saw before you leaned.

## Trials
Once a broom's trust in you is 3, `trial clover` mounts it for a ride with a score and no advice. The
broom learns, gives trust and shares tricks as on any ride.
- **You're on your own.** You have 3 grip whatever your trust, and 20 seconds for each lean. Nobody can
  study that broom until the trial ends, and no call made meanwhile ever reaches you. Your `who` shows
  no sign but your own. Spectators still see each tick, and hear each other.
- **Each tick that you stay on scores 1,** so the one that throws you doesn't. The score stands however
  the trial ends, even in a crash, and you keep your best on each broom.
- **See where you stand.** `trials clover` lists the ten highest bests on that broom, and `trials` the
  ten highest totals over all six. A tie goes to whoever got there first. If you're further down, your
  own row follows.
- **A trial only shuts out help given through the server while it lasts.** Someone who copied the
  counts beforehand could still work the bucks out. You can also still look at `who`, `brooms`,
  `seals`, the boards and replays, which show other players' names and what they've done.

## Sharing the paddock
- **Names have no password.** Whoever gives yours while you're away rides with your trust and adds to
  your habits and scores. They can't lower your trust or your bests, but they can replace your latest
  replay, and keep you out of that name for as long as they stay.
- **Names are never dropped, and can fill the store.** The habits, trust, scores and latest replay of
  every name that has ridden are kept for good, and only the limit on arrivals holds new names back.
  Once the store is full, a tick that would add to it can't be saved, and that calls off anyone's ride.
- **A tick waits for you.** It's played when you lean, and outside a trial you have two minutes for
  each lean. After that you slide off, which isn't a fall. So a slow rider can keep a broom for up to
  80 minutes a ride.
- **One person can hold all six brooms.** It takes six connections with a name each, and a lean on each
  of them every two minutes.
- **Anyone who isn't riding may study any broom that isn't on trial.** That includes a rider's own
  second connection, so a high rank doesn't show that somebody rode without help.
- **News doesn't wait for ever.** Each broom, and the fence, keeps its latest 64 KB of calls and other
  news. If you fall further behind than that, you miss some and are told so.
- **A lost network ends your visit within five minutes,** and frees your name. If you aren't riding, and
  your end has taken none of what was sent to it for a minute, you're treated as gone. So is a client
  that has stopped reading, once its buffer is full. If you're silent but still read, you may stay for ever.
- **A crowd's calls are limited.** A call that 100 or fewer would hear is never refused for noise. Those
  to more may reach 50,000 listeners in a burst and then 5,000 a second, at each broom and at the fence.
  So a crowd of 1,000 gets 50 calls, and then 5 a second. Beyond that you're told that it's too noisy,
  and nobody hears your call.
- **Riders go first.** On a busy server everyone else waits in line, and a rider doesn't. With up to 4,000
  players, a lean is answered within about a second behind their calls, two behind their `who`, and
  three behind their swaps and mounts. If other programs leave the server only half of a core, it's
  about two seconds behind 2,000 callers, and four behind 4,000. No time is promised for a larger crowd,
  or to someone who isn't riding.
- **Arrivals are limited.** An arrival is a name that the server accepts. One address, or one IPv6 /64
  network, may make 60 in a burst, and earns one back every 30 seconds, up to 60. With none left,
  you're told to try again in a minute, and disconnected. That costs nothing, and those who are
  already in stay in. Someone with many connections or many addresses can still be a nuisance.
  While more addresses are arriving than the server has room to count, new ones are told that it's full.
  A store that takes most of the memory limit leaves room for fewer addresses, and for fewer players.

## What's proved
The proofs take the store and the standard library at their word. They don't rule out a panic, a long
wait or running out of memory. Which command a typed line stands for is only tested, and so is the text
of every reply but the prompt.

**The buck**
- Your lean is played against the buck that was sealed before the server looked at that lean. Until
  you lean, no command can change that buck, though `off` and `quit` end the ride.
- Each buck has a salt of at least 96 random bits, drawn for that turn. The prompt shows nothing of
  the buck but its seal, and a rider's `study` is never answered. That the seal can't be read rests
  on SHA-256 and the system's random numbers.
- A buck's seal is the first 32 digits of the SHA-256 of its text.
- A lean costs grip only if that buck predicted it. A fall always comes on a catch, and takes at least
  as many catches as the rider's starting grip.

**Predictions**
- A prediction carries exactly the counts that the broom has on record, and names the lean that was
  counted most often. That it's made from the broom's latest record is only tested.
- Its habit is about this rider or anyone, and fits the ride's latest leans. No habit that fits is
  surer, or wins a tie against it. A broom only hovers if none of them favors a lean.
- Every fall has a habit to blame. It's the one that caught the rider most often on that ride, or of
  those the latest, as the broom knew it at its last catch.

**Memory and trust**
- A lean is sent to the store at most once, and is only shown after the save has succeeded.
- Saving a tick counts its lean once in each of that broom's habits that fit. If you were caught, the
  habit that caught you gains a catch. A pattern longer than the broom's memory is only counted if the
  broom already knows of it. No other habit changes.
- Saving a tick adds 1 trust if it's a tenth tick that the rider stayed on for, between that rider and
  that broom alone.
- A fall or a landing is saved together with its replay. A ride that ends any other way has its replay
  saved afterward, so a crash can lose it.
- The only other saves are a dismount and a swap, and they add no lean, catch, trust or score.
- No saved change lowers a broom's own counts, its catches, or its trust in a rider.
- No saved change loses a trick, and every trick holds only leans that its teacher has felt. This is
  proved for a paddock that began empty and was only changed by this server.

**Riders**
- A ride only begins on a broom that was free, and that has been taken for that player.
- Nobody unseats you by mounting, dismounting or leaving. That they can't end your ride in some other
  way isn't proved.
- These go by name. That a name belongs to one connection, which frees just that name when it ends, is
  only tested.

**Trials**
- A trial begins with no ticks and 3 grip, and marks its broom as on trial. The next three rules hold
  while that mark is there. That it stays until the trial ends is only tested.
- Every study first checks that its broom isn't on trial.
- No call or other news is added to what a rider on trial has yet to be sent, even as the trial ends,
  and what was already waiting is held back. That just those lines are sent afterward is only tested.
- Their `who` has no sign but their own. That no other reply passes them another player's words is only
  tested.
- Saving a tick of a trial raises that rider's best on that broom to the ticks that they stayed on, if
  that's more. No other best changes, and an ordinary ride changes none.
- No saved change lowers a best. Places on the boards are only tested.

**Who and signs**
- Only your own `sign` command sets your sign, and only to the words that you gave. Nothing else changes
  it until your name is freed, which removes it.
- `who` agrees with the server's record of who is here and where. It lists nobody who has left, omits
  nobody else unless the list is full, and never puts a sign in another player's row.
- It's only tested that this record keeps up as players move and leave, and that a sign does go up and
  get shown. So are the order, the limit of 30 and the count of the others.

**Calls**
- A call is never refused for noise if the server counts 100 listeners or fewer, and one that's refused
  is sent to nobody. That count, and the limit for larger crowds, are only tested.

**Arrivals**
- A player is only let in once an arrival has been spent on their name. A name that's in use costs
  none, and nor does being turned away.
- Whoever else comes, an address gets in at most 60 times, and once more for each 30 seconds. While
  there's memory for another player, it's refused for too many arrivals exactly when it has none left.
  It never pays for another's.
- The limit is only checked when someone gives a name, and that changes nothing for those who are in.
- A new address is only counted while there's room, and is only refused a count when that room is all
  in use. Old counts are swept before a newcomer's room is checked, unless that was done in the last
  second. How much memory is spare, and that newcomers do get in after a rush, are only tested.
- These take the address and the time as given, for one run of the server. That they're the
  connection's own address and the steady clock is only tested.

## What's checked on every change
The rules against losing counts, catches, trust, best scores or tricks, and against false tricks, also
run before each save, and nothing is saved if one is broken.

## What's only tested
- Every line of a replay, and which tricks are shared, against a plain model over generated evenings.
  The counts behind predictions are also recounted from a diary of generated rides.
- Scores, their praise, and the boards with their ties, against the same model. The trust that a trial
  takes, and that its score survives a crash or a power failure.
- What `who` shows, against a plain model as players come, move, sign and go, and that a rider who
  leaves is gone from it even while their ride is being saved.
- That the seal is sent before the lean is read and opens to the same buck, that no salt comes twice,
  and that apart from the seal's digits a rider's commands get the same replies whatever the buck is.
- That a ride which a shutdown or a dropped connection cuts short keeps its replay, and that a tick
  which was shown survives a crash or a power failure.
- That two falls, dismounts, swaps or mounts at once leave the herd as if one had come first.
- That calls which a rider hasn't read don't hold up their leans. This needs a system that reports how
  much a connection has yet to deliver, as Linux and macOS do.
- That each player gets their news in order, or is told of a gap, against a plain model.
- That calls cost nobody their connection, ride or replay in a full paddock, with a store that's new or
  nearly full, and that a class of 60 who each make ten short calls at once misses none.
- The times in which a lean is answered, and that no flood of commands, mistakes or names from 2,000
  connections holds it up. The largest crowds and the busy machine are in slow/, which is run by hand.
- That during a rush of addresses each newcomer is welcomed or told that the paddock is full, and that
  others get in afterward: all of 300 on a new paddock. This doesn't hold if the limit is lowered until
  the store and the code don't fit in three quarters of it.
- That a lost network frees its player's name in five minutes, and that a silent reader stays. This too
  needs a system that reports what's undelivered.
- That a study with no warning shows first what the broom expects after any ride that ends in those
  leans, and when the warning comes, against the plain model.
- What a player who's turned away is told, and that a badly formed name costs no arrival. The whole
  limit is also compared with a plain model over generated comings and goings.
- Winning grip back, the grip that trust gives, ranks, swaps, studies, spectators and time limits.

# The Unbroken Brooms

A TCP game about taming six flying brooms that learn your habits. Each tick, the broom seals a buck
against the lean that it expects, and then you lean left, right or forward.

    stet build
    tmp/main --listen 127.0.0.1:7000 --data data

The brooms' memories are kept in the `--data` folder. Connect with any line client, such as
`nc 127.0.0.1 7000`, give a name, and type `help` for the commands. On a new paddock, `ride thistle`
and then `l`, `r`, `l`, `r`, `l`, `r`, `l`, one to a line, ends like this:

    Thistle throws ann into the hay on tick 7!
    --- Replay: ann on Thistle ---
    tick  lean     expected       L    R    F  counted for
       1  left     -
       2  right    left           1    0    0  ann at any time
       3  left     -
       4  right    left           2    1    0  ann at any time
       5  left     left !!        1    0    0  ann after R
       6  right    right !!       0    2    0  ann after L
       7  left     left !!        2    0    0  ann after R
    What gave ann away: leaning left after R, caught on ticks 5, 7.
    By then Thistle knew that ann had done so 2 of 2 times.
    In the shed, Thistle shows Hemlock a trick: watch ann after R (2 catches).
    In the shed, Thistle shows Hemlock a trick: watch ann after L (1 catch).

## How to play
- **Stay on.** A lean that the broom expected costs one grip, and with none left you fall. Five clean
  ticks in a row win one back. After 40 ticks, the broom gives up and lands.
- **Know your broom.** It counts what follows each pattern of leans, for you and for all its riders,
  and acts on its surest habit. Clover only knows totals, and Hemlock follows your last four leans.
- **Tame the herd.** Every 10 ticks of a ride earn 1 trust. You start with 3 grip, and get 4 once a
  broom's trust is 3. At 10 it's tame, and gives you 5.
- **Mind the shed.** After a ride, the broom and its stablemate exchange the tricks that have made
  the most catches. So a broom that you've never ridden may know you. `swap` changes who shares a stall.
- **Bring a friend.** A rider can't study. A spectator can `watch nettle`, look up the latest leans
  with `study nettle after llf`, and `call not left!`.
- **Check the broom.** After a ride, `seals` shows the text behind each seal. Its SHA-256 begins with
  the digits that you saw before you leaned.

## What's proved
- A lean meets the buck that its turn already held, and costs grip only if that buck predicted it.
  A fall always comes on a catch, and takes at least as many catches as the rider's starting grip.
- A prediction carries exactly the counts that the broom has on record, and names the lean that was
  counted most often.
- Every fall has a habit to blame, and it's one that caught the rider on that ride.
- No saved change lowers what a broom has counted for itself, or a broom's trust in a rider.
- Crediting a tick adds 1 trust if it's a tenth tick that the rider stayed on for, and otherwise none.
- Mounting takes a broom exactly when it's free, and neither mounting nor dismounting unseats anyone
  else.

## What's checked on every change
Nothing is saved if a trick would be lost, or would hold more leans than its teacher has felt.

## What's only tested
That the seal is sent before the lean is read and opens to the same buck, that the counts on record
match the rides (against a plain diary of generated rides), which habit is used or blamed, which
tricks are shared, that each tick is credited once, the text of replays, spectators, and that a tick
which was shown survives a crash.

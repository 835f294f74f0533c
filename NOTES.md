# Notes

## Open questions
- **Should a name need a password?** The spec says that riders drop in, so there is none. Whoever
  gives a name that isn't in use rides with its trust and adds to its habits. Neither can be lowered.
- **Should ticks run on a clock?** They don't, since a line client can't answer quickly. A tick is
  played when the rider leans.

## What must always hold
1. A broom picks its buck before it sees my lean, and can't change it afterward.
2. A broom never makes a prediction up. Each comes from leans that it felt itself, or that a
   stablemate felt and taught it.
3. Every fall ends with a replay that names a habit which really caught me, with the true counts.
4. A broom never forgets, whoever rides it next, and even if the server restarts.
5. Trust comes from long rides alone, and I never lose what I've earned.
6. While I ride a broom, nobody else can ride it, lean for me or knock me off.

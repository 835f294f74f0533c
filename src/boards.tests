import random
import ./model { Mount, Scorebook }
import ./scenes/replies { rows_of }

// Few scores and many riders make for ties, and for places below the ten.
test "a crowded board is what a plain model gives, whoever looks" (seed: u64) {
  var dice = random.new(seed), scores = Scores(), book = Scorebook {}
  for _ in 0..dice.below(120) {
    (rider, broom) = ("p{dice.below(14)}", Mount.all[dice.below(1 + dice.below(6))])
    score = 1 + dice.below(4)
    for ticks in 1..=score { scores.raise(rider, real(broom), ticks) }
    _ = book.add(rider, broom, score)
  }

  viewer = "p{dice.below(15)}"
  expect rows_of(trials(scores, :totals, viewer)) == book.board(Mount.all, viewer)
  for broom in Mount.all {
    expect rows_of(trials(scores, :broom(real(broom)), viewer)) == book.board([broom], viewer)
  }
}

fn real(broom: Mount) -> Broom { Broom.from_name(broom.name) else panic("no such broom") }

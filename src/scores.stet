// Each rider's best trial on each broom. Only this module can change them.
import server/store
import ./herd { Broom }

// `reached` puts scores in the order that they were reached. It's a count and not a time, since
// the clock can stand still or go back. A rider with no trial has a score of 0.
data Best { score: Size = 0, reached: Size = 0 }

// One rider's bests, by the broom's name.
data Card { bests: Map<Text, Best> = Map() }

fn Card.best(self, broom: Broom) -> Size { @bests.get(broom.name)?.score else 0 }

data Boards { places: store.Index<(Text, Int, Int)> }

Boards is store.Indexes<Text, Card> {
  fn add_keys(edit self, _name: Text, card: Card) {
    for broom, best in card.bests { @places.add((broom, -best.score, best.reached)) }
  }
}

pub type Scores {
  cards: store.Table<Text, Card, store.InMemory, Boards> = store.Table(),  // By the rider's name.
  last_reached: Size = 0,
}

pub Scores is store.Tables

pub fn Scores.new() -> Scores { Scores {} }

pub fn Scores.best(self, rider: Str, broom: Broom) -> Size { @cards.get(rider)?.best(broom) else 0 }

// Keeps the score if it beats the rider's best on that broom.
pub fn Scores.raise(edit self, rider: Str, broom: Broom, score: Size) {
  var card = @cards.get(rider) else Card {}
  if score <= card.best(broom) { return }
  @last_reached += 1
  card.bests[broom.name] = Best { score, reached: @last_reached }
  @cards.put(rider, card)
}

pub fn Scores.keeps_bests(self, before: Scores) -> Bool {
  @cards.all_changes(before.cards, (_, old_card, new_card) => {
    earlier = old_card else return true
    later = new_card else return false
    Broom.all.all(broom => later.best(broom) >= earlier.best(broom))
  })
}

// The scores that a trial has to beat: the highest on its broom, and its rider's own.
pub data Marks { record: Size = 0, own_best: Size = 0 }

pub fn Scores.marks(self, rider: Str, broom: Broom) -> Marks {
  leaders = @cards.all_by(it => it.places).under(broom.name).limit(1).values()
  Marks { record: leaders.first()?.best(broom) else 0, own_best: @best(rider, broom) }
}

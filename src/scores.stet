// Each rider's best trial on each broom. Only this module can change them.
import server/store
import ./herd { Broom }

// `reached` puts scores in the order that they were reached. It's a count and not a time, since
// the clock can stand still or go back. A rider with no trial has a score of 0.
pub data Best { score: Size = 0, reached: Size = 0 }

// One rider's bests, by the broom's name.
pub data Card { bests: Map<Text, Best> = Map() }

pub fn Card.best(self, broom: Broom) -> Size { @bests.get(broom.name)?.score else 0 }

// Each broom has a board, and there's one more for the totals over all of them.
pub type Board = totals | broom(Broom)

// A board's keys in the saved index begin with this.
fn board_name(board: Board) -> Text {
  match board {
    :totals => ""
    :broom(broom) => broom.name
  }
}

// A total was reached when the latest of its bests was.
pub fn Card.on_board(self, board: Board) -> Best {
  bests = Broom.all
    .filter(broom => board is :totals or board == :broom(broom))
    .map(broom => @bests.get(broom.name) else Best {})
  Best { score: bests.sum(it => it.score), reached: bests.map(it => it.reached).max() else 0 }
}

// A board is in the order of these keys. A rider with no score there has none.
fn Card.key(self, board: Board) -> (Text, Int, Int)? {
  best = @on_board(board)
  if best.score == 0 { none } else { (board_name(board), -best.score, best.reached) }
}

data Boards { places: store.Index<(Text, Int, Int)> }

Boards is store.Indexes<Text, Card> {
  fn add_keys(edit self, _name: Text, card: Card) {
    for board in Broom.all.map(broom => Board.broom(broom)) + [:totals] {
      if card.key(board) is some(key) { @places.add(key) }
    }
  }
}

pub type Scores {
  cards: store.Table<Text, Card, store.InMemory, Boards> = store.Table(),  // By the rider's name.
  last_reached: Size = 0,
}

pub Scores is store.Tables

pub fn Scores.new() -> Scores { Scores {} }

pub fn Scores.best(self, rider: Str, broom: Broom) -> Size { @cards.get(rider)?.best(broom) else 0 }

pub spec fn Scores.saved_best(self, rider: Str, broom: Broom) -> Int {
  @cards.row(rider)?.bests.get(broom.name)?.score else 0
}

// Keeps the score if it beats the rider's best on that broom.
pub fn Scores.raise(edit self, rider: Str, broom: Broom, score: Size) {
  // Only beating a best counts as reaching a score, so equaling one can't cost a place in a tie.
  claim if score <= (old self).saved_best(rider, broom) { identical(self, old self) }

  var card = @cards.get(rider) else Card {}
  if score <= card.best(broom) { return }
  @last_reached += 1
  card.bests[broom.name] = Best { score, reached: @last_reached }
  @cards.put(rider, card)
}

pub fn Scores.keeps_bests(self, before: Scores) -> Bool {
  @cards.all_changes(before.cards, (_, old_card, new_card) => {
    earlier = old_card else return true
    later = new_card else return false
    Broom.all.all(broom => later.best(broom) >= earlier.best(broom))
  })
}

// The scores that a trial has to beat: the highest on its broom, and its rider's own.
pub data Marks { record: Size = 0, own_best: Size = 0 }

pub fn Scores.marks(self, rider: Str, broom: Broom) -> Marks {
  record = @leaders(:broom(broom), 1).first()?.card.best(broom) else 0
  Marks { record, own_best: @best(rider, broom) }
}

pub data Placing { place: Int, rider: Text, card: Card }

pub fn Scores.leaders(self, board: Board, count: Size) -> List<Placing> {
  rows = @cards.all_by(it => it.places).under(board_name(board)).limit(count).to_list()
  List.filled_by(rows.size, at => Placing { place: at + 1, rider: rows[at].0, card: rows[at].1 })
}

// Returns none if the rider has no score on that board.
pub fn Scores.placing(self, board: Board, rider: Str) -> Placing? {
  card = try @cards.get(rider)
  key = try card.key(board)
  ahead = @cards.all_by(it => it.places).under(board_name(board)).before(key).count()
  Placing { place: ahead + 1, rider, card }
}

import random

const missed_news = "(You fell behind, and missed some news.)"

fn Paddock.take_all_news(edit self, name: Str) -> Text { @take_news(name, Size.largest()) }

test "a rider who is sent too much misses some of it, and stays on the broom" {
  var here = Paddock {}, tx = Tx.for_test()
  for name in ["ann", "bo"] { here.enter(name) }
  expect here.mount("ann", :clover, :ordinary)
  for _ in 0..1000 {
    _ = here.tell(edit tx, "bo", :beside(:clover), "boo".repeat(100))
  }

  text = here.take_all_news("ann")
  expect (64 << 10) <= text.size < (67 << 10)
  expect text.starts_with("{missed_news}\n{"boo".repeat(100)}\n")
  expect here.riders.get(:clover)?.name == "ann"

  _ = here.tell(edit tx, "bo", :beside(:clover), "again")
  expect here.take_all_news("ann") == "again\n"
}

test "news is taken in whole lines, and the rest waits its turn" {
  var here = Paddock {}, tx = Tx.for_test()
  for name in ["ann", "bo"] { here.enter(name) }

  for line in ["olé", "hop", "là"] { _ = here.tell(edit tx, "bo", :fence, line) }

  expect here.take_news("ann", each(0..5)) == ""
  expect here.take_news("ann", each(5..9)) == "olé\n"
  expect here.take_news("ann", 8) == "hop\nlà\n"
  expect not here.has_news("ann")
}

test "news from before a trial waits until it's over, and news during it is never kept" {
  var here = Paddock {}, tx = Tx.for_test()
  for name in ["ann", "bo"] { here.enter(name) }

  expect here.tell(edit tx, "bo", :fence, "before") == 1
  expect here.mount("ann", :clover, :trial)
  expect here.tell(edit tx, "bo", :beside(:clover), "during") == 0
  expect not here.has_news("ann") and here.take_all_news("ann") == ""

  here.dismount("ann")
  expect here.has_news("ann") and here.take_all_news("ann") == "before\n"
}

// Has p0 make this many calls at one moment, and returns how many were heard.
fn Paddock.calls_heard(edit self, tries: Int, now: MonotonicTime) -> Int {
  var tx = Tx.for_test(), heard = 0
  for _ in 0..tries {
    if @call(edit tx, "p0", "boo", now) is not none { heard += 1 }
  }

  heard
}

test "calls to over 100 reach 50,000 listeners in a burst and 5,000 a second, in each place" {
  (listeners, at_once, a_second_later) = each((100, 600, 600), (101, 495, 49), (1000, 50, 5))
  var here = Paddock {}
  now = Clock.monotonic()
  for number in 0..=listeners { here.enter("p{number}") }

  expect here.calls_heard(600, now) == at_once
  expect here.calls_heard(600, now + 1s) == a_second_later
  expect here.take_all_news("p1") == "boo\n".repeat(at_once + a_second_later)

  for number in 0..=listeners { here.stand("p{number}", :beside(:clover)) }
  expect here.calls_heard(600, now + 1s) == at_once
}

// A line that a guest should hear. `told_before` is how many bytes had been told in its place.
data Owed { line: Text, place: Place, told_before: Int }

data Listener {
  place: Place = :fence,
  is_on_trial: Bool = false,
  was_warned: Bool = false,
  owed: List<Owed> = [],
}

// Each line has to be the next that's owed, unless the notice has come before it.
fn Listener.hear(edit self, text: Str, told: Map<Place, Int>) {
  for line in text.lines() {
    if line == missed_news {
      @was_warned = true
      continue
    }

    @skip(@owed.find_where(it => it.line == line) else panic("that wasn't for them"), told)
    @owed.remove(0)
  }
}

// The notice stands for one line at least, and only for those that 64 KB has followed.
fn Listener.skip(edit self, count: Size, told: Map<Place, Int>) {
  expect @was_warned == (count > 0)
  expect @owed[..count].all(it => told[it.place] - it.told_before > 65_536)
  @owed.remove_range(0, count)
  @was_warned = false
}

test "whoever comes, moves or speaks, each hears their news in order, or is told of a gap" (
  seed: u64,
) {
  var here = Paddock {}, tx = Tx.for_test(), dice = random.new(seed)
  var listeners = Map<Text, Listener>(), told = Map<Place, Int>()
  choices: List<Place> = [:fence, :beside(:clover)]
  for step in 0..120 {
    (name, place) = (["ann", "bo", "cy"][dice.below(3)], choices[dice.below(2)])
    if not listeners.has(name) {
      here.enter(name)
      listeners[name] = Listener {}
    }

    for counted in choices {
      expect here.headcounts.at(counted) == listeners.count((_, it) => it.place == counted)
    }

    is_on_trial = listeners[name].is_on_trial
    match dice.below(12) {
      0 => {
        here.leave(name)
        listeners.swap_remove(name)
      }
      1 | 2 if is_on_trial => {
        here.dismount(name)
        listeners[name] = Listener { ..listeners[name], place: :fence, is_on_trial: false }
      }
      1 => if here.mount(name, :clover, :trial) {
        listeners[name] = Listener { ..listeners[name], place: :beside(:clover), is_on_trial: true }
      }
      2 | 3 if not is_on_trial => {
        here.stand(name, place)
        listeners[name].place = place
      }
      4 | 5 => listeners[name].hear(here.take_news(name, [0, 5000, 70_000][dice.below(3)]), told)
      else => {
        lines = List.filled_by([1, 9][dice.below(2)], at => {
          "{step}.{at} {"é".repeat([0, 2000][dice.below(2)])}"
        })

        audience = listeners.keys().filter(it => {
          it != name and listeners[it].place == place and not listeners[it].is_on_trial
        })

        expect here.tell(edit tx, name, place, lines.join("\n")) == audience.size
        if audience.is_empty() { continue }
        for line in lines {
          told_before = told.get(place) else 0
          for other in audience {
            listeners[other].owed.push(Owed { line, place, told_before })
          }

          told[place] = told_before + line.size + 1
        }
      }
    }
  }

  for name in listeners.keys() {
    here.dismount(name)
    listeners[name].hear(here.take_all_news(name), told)
    listeners[name].skip(listeners[name].owed.size, told)
    expect not here.has_news(name)
  }
}

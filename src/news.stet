// What has lately been told in each place. It's kept once, however many have yet to read it, so a
// crowd's news takes no more memory than one listener's.
import shared_state { Table, Visitor }
import ./places { Place }

// A guest who falls further behind than this may miss news, but keeps their place and their ride.
pub const max_backlog = 64 << 10
const missed_news = "(You fell behind, and missed some news.)\n"

// A change copies the text that it edits, so a new chunk is begun once the last has this many
// bytes.
const chunk_size = 2 << 10

// The latest lines that were told in one place. A position counts all the bytes ever told there,
// and the chunks hold those from `start` to `end`.
type Feed { chunks: List<Frozen<Text>> = [], start: Size = 0, end: Size = 0 }

fn Feed.add(edit self, lines: Str) {
  if edit @chunks.last() is some(chunk) and chunk.value.size < chunk_size {
    chunk = Frozen.of(chunk.value + lines)
  } else {
    @chunks.push(Frozen.of(Text(lines)))
  }

  @end += lines.size
  while @chunks.first()?.value.size is some(size) and @end - (@start + size) >= max_backlog {
    @chunks.remove(0)
    @start += size
  }
}

// The lines from this position to the end of its chunk.
fn Feed.lines_at(self, position: Size) -> Str {
  var offset = position - @start
  for chunk in @chunks {
    if offset < chunk.value.size { return chunk.value[offset..] }
    offset -= chunk.value.size
  }

  panic("a stretch ends within its feed")
}

// The whole lines between two positions in a place's feed.
pub data Stretch { place: Place, from: Size, to: Size }

pub type News { feeds: Table<Place, Feed> = Table() }

pub fn News.new() -> News {
  var news = News {}
  for place in places.all { news.feeds.put(place, Feed {}) }
  news
}

pub fn News.list_tables(edit self, edit visitor: Visitor) { @feeds.visit(edit visitor) }

pub fn News.end(self, place: Place) -> Size { @feeds.at(place).end }

pub fn News.add(edit self, place: Place, text: Str) { @feeds.at_to_edit(place).add("{text}\n") }

// Takes as many whole lines from the start of `unread` as fit in `max_size` bytes. A notice stands
// in for those that are no longer kept.
pub fn News.read(self, edit unread: List<Stretch>, max_size: Size) -> Text {
  var text = "", has_just_missed = false
  while not unread.is_empty() {
    edit stretch = unread[0]
    feed = @feeds.at(stretch.place)
    if stretch.from < feed.start {
      if not has_just_missed { text.add(missed_news) }
      has_just_missed = true
      stretch.from = feed.start
    } else {
      room = min(stretch.to - stretch.from, max(max_size - text.size, 0))
      lines = feed.lines_at(stretch.from).first_bytes(room)
      size = 1 + (lines.find_last('\n') else break)
      text.add(lines[..size])
      has_just_missed = false
      stretch.from += size
    }

    if stretch.from >= stretch.to { unread.remove(0) }
  }

  text
}

// What each service last said about each pass. Only a pass that stands here can end a fire.
import bytes { Bytes }
import ./satellite { Count, Pass, PassId, Service }

// What a service said about a pass. One that can't be read may be a correction to cloud.
pub type Word = readable(Pass) | unreadable(PassId)

pub fn Word.id(self) -> PassId {
  match self {
    :readable(pass) => pass.id()
    :unreadable(id) => id
  }
}

pub type Logbook {
  pub readonly standing: Map<PassId, Pass> = Map(),
  // Later words that can't stand, because they're unreadable or their feed broke off.
  pub readonly held: Map<PassId, Word> = Map(),
}
  // So no pass is here twice, whatever areas it was asked about.
  claim every id, pass in @standing { pass.id() == id }
  claim every id, word in @held { word.id() == id }

pub Logbook is Bytes

pub fn Logbook.new() -> Logbook { Logbook {} }

// Takes in a feed that was read to its end. `words` are in the order that they were published.
pub fn Logbook.take_in_whole(edit self, service: Service, words: [Word]) {
  var latest = @held.filter((id, _) => id.service == service)
  for word in words { latest[word.id()] = word }
  for _, word in latest { @accept(word) }
}

// Takes in a feed that broke off. It may have been starting over, and have stopped between a pass
// and a correction that's already here. So it can withdraw a known pass, but not replace it.
pub fn Logbook.take_in_part(edit self, words: [Word]) {
  for word in words {
    id = word.id()
    if @standing.has(id) or @held.has(id) { @hold(word) } else { @accept(word) }
  }
}

fn Logbook.accept(edit self, word: Word) {
  :readable(pass) = word else return @hold(word)
  earlier_counts = match @standing.get(pass.id()) {
    some(earlier) => counts_to_keep(earlier, pass)
    none => []
  }

  @standing[pass.id()] = Pass { ..pass, earlier_counts }
  @held.swap_remove(pass.id())
}

fn Logbook.hold(edit self, word: Word) {
  id = word.id()
  if @standing.get(id) is some(pass) and casts_doubt_on(word, pass) { @standing.swap_remove(id) }
  @held[id] = word
}

fn casts_doubt_on(word: Word, earlier: Pass) -> Bool {
  :readable(pass) = word else return true
  not has_same_view(earlier, pass) or pass.hot_cells > earlier.hot_cells
}

// Without these, narrowing the area would reopen every fire that had ended on the ground that's
// left out. They're dropped if the view has changed, as the new one may not describe that ground.
fn counts_to_keep(earlier: Pass, latest: Pass) -> List<Count> {
  if not has_same_view(earlier, latest) { return [] }
  counts = earlier.earlier_counts + [Count { area: earlier.area, hot_cells: earlier.hot_cells }]
  counts.filter(count => count.area != latest.area)
}

fn has_same_view(a: Pass, b: Pass) -> Bool { a.swath == b.swath and a.clouds == b.clouds }

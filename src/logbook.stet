// What each service last said about each of its passes. Only these passes can end a fire.
import bytes { Bytes }
import ./satellite { Count, Pass, PassId }

// What a service said about a pass. One that can't be read may be a correction to cloud.
pub type Word = readable(Pass) | unreadable(PassId)

pub fn Word.id(self) -> PassId {
  match self {
    :readable(pass) => pass.id()
    :unreadable(id) => id
  }
}

pub type Logbook { pub readonly standing: Map<PassId, Pass> = Map() }
  // So no pass is here twice, whatever areas it was asked about.
  claim every id, pass in @standing { pass.id() == id }

pub Logbook is Bytes

pub fn Logbook.new() -> Logbook { Logbook {} }

// `words` are in the order that they were published.
pub fn Logbook.take_in(edit self, words: [Word]) {
  for id, word in last_words(words) {
    match word {
      :readable(pass) => @accept(pass)
      :unreadable(_) => @standing.swap_remove(id)
    }
  }
}

fn last_words(words: [Word]) -> Map<PassId, Word> {
  var latest = Map<PassId, Word>()
  for word in words { latest[word.id()] = word }
  latest
}

fn Logbook.accept(edit self, pass: Pass) {
  earlier_counts = match @standing.get(pass.id()) {
    some(earlier) => counts_to_keep(earlier, pass)
    none => []
  }

  @standing[pass.id()] = Pass { ..pass, earlier_counts }
}

// Without these, narrowing the area would reopen every fire that had ended on the ground that's
// left out. They're dropped if the view has changed, as the new one may not describe that ground.
fn counts_to_keep(earlier: Pass, latest: Pass) -> List<Count> {
  if not has_same_view(earlier, latest) { return [] }
  counts = earlier.earlier_counts + [Count { area: earlier.area, hot_cells: earlier.hot_cells }]
  counts.filter(count => count.area != latest.area)
}

fn has_same_view(a: Pass, b: Pass) -> Bool { a.swath == b.swath and a.clouds == b.clouds }

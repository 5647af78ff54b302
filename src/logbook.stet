// What each service last said about each pass. Only a pass that stands here can end a fire.
//
// A pass is standing, or has a word held, or both. Each word on it moves it in one of these ways:
// - Its feed was read to the end (`take_in_whole`). The last word is accepted, even one that was
//   held. If that's a pass, it stands and nothing is held. If it's a withdrawal, it's held and
//   nothing stands.
// - Its feed broke off (`take_in_part`). The first word on a new pass is accepted, and any other is
//   held. What stood goes on standing, unless that word casts doubt on it.
// - The URL changed before a broken feed was finished (`abandon_feed`). A held pass is given up if
//   another known word casts doubt on it. A withdrawal takes its place, unless the pass stands.
//
// The last two overwrite words that may still be the latest, so they first copy what's known to
// `before_breaks`. Accepting a word forgets the others. If it's a pass with the same view as
// theirs, it keeps how much heat they counted in other areas, as its `other_counts`.
import bytes { Bytes }
import ./satellite { Count, Pass, PassId, Service }
import ./geo { Bounds }

// What was said about a pass. A withdrawal says only that it can't be relied on, because the item
// couldn't be read and may be a correction to cloud, or because its versions disagree.
pub type Word = readable(Pass) | withdrawal(PassId)

// Each `as` in this file keeps the name that records were saved with.
pub Word is Bytes { withdrawal as "unreadable" }

pub fn Word.id(self) -> PassId {
  match self {
    :readable(pass) => pass.id()
    :withdrawal(id) => id
  }
}

pub type Logbook {
  pub readonly standing: Map<PassId, Pass> = Map(),
  // The last word to come, if it can't stand, because it's a withdrawal or its feed broke off.
  pub readonly held: Map<PassId, Word> = Map(),
  // What was known of a pass each time that its feed broke off, until the feed is read to its end.
  before_breaks: Map<PassId, List<Word>> = Map(),
}
  // So no pass is here twice, whatever areas it was asked about.
  claim every id, pass in @standing { pass.id() == id }
  claim every id, word in @held { word.id() == id }

pub Logbook is Bytes { before_breaks as "earlier" }

pub fn Logbook.new() -> Logbook { Logbook {} }

// The word's pass stands as it was sent, or not at all if it was withdrawn.
pub spec fn Logbook.goes_by(self, word: Word) -> Bool {
  match word {
    :readable(sent) => @standing.get(sent.id()) is some(kept)
      and kept.area == sent.area
      and kept.hot_cells == sent.hot_cells
      and kept.swath == sent.swath
      and kept.clouds == sent.clouds
      and not @held.has(sent.id())
    :withdrawal(id) => not @standing.has(id)
  }
}

// A pass stands though this word withdraws it, or has another view or more heat.
pub spec fn Logbook.stands_against(self, word: Word) -> Bool {
  kept = @standing.get(word.id()) else return false
  :readable(sent) = word else return true
  kept.swath != sent.swath or kept.clouds != sent.clouds or kept.hot_cells < sent.hot_cells
}

pub spec fn Logbook.knows(self, id: PassId) -> Bool { @standing.has(id) or @held.has(id) }

pub spec fn is_last_word(words: [Word], at: Int) -> Bool {
  0 <= at < words.size and every later in at + 1..words.size { words[later].id() != words[at].id() }
}

spec fn mentions(words: [Word], id: PassId) -> Bool {
  any word in words { word.id() == id }
}

pub spec fn is_untouched(before: Logbook, after: Logbook, id: PassId) -> Bool {
  after.standing.get(id) == before.standing.get(id) and after.held.get(id) == before.held.get(id)
}

// Takes in a feed that was read to its end. `words` are in the order that they were published.
pub fn Logbook.take_in_whole(edit self, service: Service, words: [Word]) {
  // The last word on each pass decides, even one that was held from a previous update.
  claim every at, word in words {
    if is_last_word(words, at) { @goes_by(word) }
  }

  claim every id, word in old @held {
    if id.service == service and not mentions(words, id) { @goes_by(word) }
  }

  // No other pass comes, goes or changes.
  claim every id: PassId {
    if not mentions(words, id) and not (id.service == service and (old @held).has(id)) {
      is_untouched(old self, self, id)
    }
  }

  latest = with_words(@held.filter((id, _) => id.service == service), words)
  for _, word in latest {
    invariant every id, done in latest { _rest.has(id) or @goes_by(done) }

    @accept(word)
  }
}

fn with_words(take waiting: Map<PassId, Word>, words: [Word]) -> Map<PassId, Word> {
  claim every at, word in words {
    if is_last_word(words, at) { result.get(word.id()) == word }
  }

  claim every id: PassId {
    if not mentions(words, id) { result.get(id) == waiting.get(id) }
  }

  claim every id, word in result { word.id() == id or waiting.get(id) == word }

  var latest = waiting
  for word in words { latest[word.id()] = word }

  latest
}

// Takes in a feed that broke off. It may have been starting over, and have stopped between a pass
// and a correction that's already here. So it can withdraw a known pass, but not replace it.
pub fn Logbook.take_in_part(edit self, words: [Word]) {
  claim every id, pass in @standing {
    if (old self).knows(id) { (old @standing).get(id) == pass }
  }

  // No pass is forgotten, or left standing against anything that did come.
  claim every word in words { @knows(word.id()) and not @stands_against(word) }
  claim every id: PassId {
    if not mentions(words, id) { is_untouched(old self, self, id) }
  }

  for word in words { @remember(word.id()) }
  for at, word in words {
    invariant every done in words[..at] { @knows(done.id()) and not @stands_against(done) }

    invariant every known: PassId {
      if (old self).knows(known) { @knows(known) }
    }

    id = word.id()
    if @standing.has(id) or @held.has(id) { @hold(word) } else { @accept(word) }
  }
}

// For when the service's URL has changed, so that a feed which broke off will never be finished. A
// held word mustn't come to stand then, if another that's known could be its correction.
pub fn Logbook.abandon_feed(edit self, service: Service) {
  claim identical(@standing, old @standing)
  claim every id: PassId { id.service == service or is_untouched(old self, self, id) }

  for id in @held.keys() {
    if id.service != service or not @is_contradicted(id) { continue }
    @remember(id)
    if @standing.has(id) { @held.swap_remove(id) } else { @held[id] = :withdrawal(id) }
  }
}

fn Logbook.is_contradicted(self, id: PassId) -> Bool {
  @held.get(id) is some(:readable(pass)) and @words_on(id).any(word => casts_doubt_on(word, pass))
}

fn Logbook.remember(edit self, id: PassId) {
  known = @words_on(id)
  if not known.is_empty() { @before_breaks[id] = known }
}

fn Logbook.words_on(self, id: PassId) -> List<Word> {
  var words = copy @before_breaks.get(id) else []
  if @standing.get(id) is some(pass) { words.push_unique(:readable(pass)) }
  if @held.get(id) is some(word) { words.push_unique(word) }
  words
}

fn Logbook.accept(edit self, word: Word) {
  claim @goes_by(word)
  claim every id: PassId { id == word.id() or is_untouched(old self, self, id) }

  known = @words_on(word.id())
  @before_breaks.swap_remove(word.id())
  :readable(pass) = word else return @hold(word)
  @standing[pass.id()] = Pass { ..pass, other_counts: counts_to_keep(known, pass) }
  @held.swap_remove(pass.id())
}

fn Logbook.hold(edit self, word: Word) {
  id = word.id()
  if @standing.get(id) is some(pass) and casts_doubt_on(word, pass) { @standing.swap_remove(id) }
  @held[id] = word
}

fn casts_doubt_on(word: Word, known: Pass) -> Bool {
  :readable(pass) = word else return true
  not has_same_view(known, pass) or pass.hot_cells > known.hot_cells
}

// Without these, narrowing the area would reopen every fire that had ended on the ground that's
// left out. They're dropped if the view has changed, as the new one may not describe that ground.
fn counts_to_keep(known: [Word], latest: Pass) -> List<Count> {
  var by_area = Map<Bounds, Size>()
  for word in known {
    :readable(pass) = word else continue
    if not has_same_view(pass, latest) { continue }
    for count in pass.other_counts + [Count { area: pass.area, hot_cells: pass.hot_cells }] {
      // A feed that broke off doesn't show which count is the correction, so the larger is awaited.
      edit most = by_area.get_or_insert(count.area, 0)
      most = max(most, count.hot_cells)
    }
  }

  by_area.retain((area, _) => area != latest.area)
  by_area.map((area, hot_cells) => Count { area, hot_cells })
}

fn has_same_view(a: Pass, b: Pass) -> Bool { a.swath == b.swath and a.clouds == b.clouds }

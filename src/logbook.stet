// What each service last said about each pass. Only a pass that stands here can end a fire.
import bytes { Bytes }
import ./satellite { Count, Pass, PassId, Service }
import ./geo { Bounds }

// What a service said about a pass. One that can't be read may be a correction to cloud.
pub type Word = readable(Pass) | unreadable(PassId)

pub fn Word.id(self) -> PassId {
  match self {
    :readable(pass) => pass.id()
    :unreadable(id) => id
  }
}

pub type Logbook {
  pub readonly standing: Map<PassId, Pass> = Map(),
  // Later words that can't stand, because they're unreadable or their feed broke off.
  pub readonly held: Map<PassId, Word> = Map(),
  // What was known of a pass each time that its feed broke off, until the feed is read to its end.
  earlier: Map<PassId, List<Word>> = Map(),
}
  // So no pass is here twice, whatever areas it was asked about.
  claim every id, pass in @standing { pass.id() == id }
  claim every id, word in @held { word.id() == id }

pub Logbook is Bytes

pub fn Logbook.new() -> Logbook { Logbook {} }

// The word's pass stands as it was sent, or not at all if it couldn't be read.
pub spec fn Logbook.goes_by(self, word: Word) -> Bool {
  match word {
    :readable(sent) => @standing.get(sent.id()) is some(kept)
      and kept.area == sent.area
      and kept.hot_cells == sent.hot_cells
      and kept.swath == sent.swath
      and kept.clouds == sent.clouds
      and not @held.has(sent.id())
    :unreadable(id) => not @standing.has(id)
  }
}

// A pass stands though this word on it is unreadable, or has another view or more heat.
pub spec fn Logbook.stands_against(self, word: Word) -> Bool {
  kept = @standing.get(word.id()) else return false
  :readable(sent) = word else return true
  kept.swath != sent.swath or kept.clouds != sent.clouds or kept.hot_cells < sent.hot_cells
}

pub spec fn is_last_word(words: [Word], at: Int) -> Bool {
  0 <= at < words.size and every later in at + 1..words.size { words[later].id() != words[at].id() }
}

spec fn mentions(words: [Word], id: PassId) -> Bool {
  any word in words { word.id() == id }
}

spec fn is_untouched(before: Logbook, after: Logbook, id: PassId) -> Bool {
  after.standing.get(id) == before.standing.get(id) and after.held.get(id) == before.held.get(id)
}

// Takes in a feed that was read to its end. `words` are in the order that they were published.
pub fn Logbook.take_in_whole(edit self, service: Service, words: [Word]) {
  // The last word on each pass decides, even one that was held from an earlier update.
  claim every at, word in words {
    if is_last_word(words, at) { @goes_by(word) }
  }

  claim every id, word in old @held {
    if id.service == service and not mentions(words, id) { @goes_by(word) }
  }

  // No other pass comes, goes or changes.
  claim every id: PassId {
    if not mentions(words, id) and not (id.service == service and (old @held).has(id)) {
      is_untouched(old self, self, id)
    }
  }

  latest = with_words(@held.filter((id, _) => id.service == service), words)
  for _, word in latest {
    invariant every id, done in latest { _rest.has(id) or @goes_by(done) }

    @accept(word)
  }
}

fn with_words(take earlier: Map<PassId, Word>, words: [Word]) -> Map<PassId, Word> {
  claim every at, word in words {
    if is_last_word(words, at) { result.get(word.id()) == word }
  }

  claim every id: PassId {
    if not mentions(words, id) { result.get(id) == earlier.get(id) }
  }

  claim every id, word in result { word.id() == id or earlier.get(id) == word }

  var latest = earlier
  for word in words { latest[word.id()] = word }

  latest
}

// Takes in a feed that broke off. It may have been starting over, and have stopped between a pass
// and a correction that's already here. So it can withdraw a known pass, but not replace it.
pub fn Logbook.take_in_part(edit self, words: [Word]) {
  claim every id, pass in @standing {
    if (old @standing).has(id) or (old @held).has(id) { (old @standing).get(id) == pass }
  }

  // No pass is left standing against anything that did come.
  claim every word in words { not @stands_against(word) }
  claim every id: PassId {
    if not mentions(words, id) { is_untouched(old self, self, id) }
  }

  for word in words { @remember(word.id()) }
  for at, word in words {
    invariant every done in words[..at] {
      (@standing.has(done.id()) or @held.has(done.id())) and not @stands_against(done)
    }

    invariant every known: PassId {
      if (old @standing).has(known) or (old @held).has(known) {
        @standing.has(known) or @held.has(known)
      }
    }

    id = word.id()
    if @standing.has(id) or @held.has(id) { @hold(word) } else { @accept(word) }
  }
}

// For when the service's URL has changed, so that a feed which broke off will never be finished. A
// held word mustn't come to stand then, if another that's known could be its correction.
pub fn Logbook.abandon_feed(edit self, service: Service) {
  claim identical(@standing, old @standing)
  claim every id: PassId { id.service == service or is_untouched(old self, self, id) }

  for id in @held.keys() {
    if id.service != service or not @is_contradicted(id) { continue }
    @remember(id)
    if @standing.has(id) { @held.swap_remove(id) } else { @held[id] = :unreadable(id) }
  }
}

fn Logbook.is_contradicted(self, id: PassId) -> Bool {
  @held.get(id) is some(:readable(pass)) and @words_on(id).any(word => casts_doubt_on(word, pass))
}

fn Logbook.remember(edit self, id: PassId) {
  known = @words_on(id)
  if not known.is_empty() { @earlier[id] = known }
}

fn Logbook.words_on(self, id: PassId) -> List<Word> {
  var words = copy @earlier.get(id) else []
  if @standing.get(id) is some(pass) { words.push_unique(:readable(pass)) }
  if @held.get(id) is some(word) { words.push_unique(word) }
  words
}

fn Logbook.accept(edit self, word: Word) {
  claim @goes_by(word)
  claim every id: PassId { id == word.id() or is_untouched(old self, self, id) }

  known = @words_on(word.id())
  @earlier.swap_remove(word.id())
  :readable(pass) = word else return @hold(word)
  @standing[pass.id()] = Pass { ..pass, earlier_counts: counts_to_keep(known, pass) }
  @held.swap_remove(pass.id())
}

fn Logbook.hold(edit self, word: Word) {
  id = word.id()
  if @standing.get(id) is some(pass) and casts_doubt_on(word, pass) { @standing.swap_remove(id) }
  @held[id] = word
}

fn casts_doubt_on(word: Word, earlier: Pass) -> Bool {
  :readable(pass) = word else return true
  not has_same_view(earlier, pass) or pass.hot_cells > earlier.hot_cells
}

// Without these, narrowing the area would reopen every fire that had ended on the ground that's
// left out. They're dropped if the view has changed, as the new one may not describe that ground.
fn counts_to_keep(known: [Word], latest: Pass) -> List<Count> {
  var by_area = Map<Bounds, Size>()
  for word in known {
    :readable(pass) = word else continue
    if not has_same_view(pass, latest) { continue }
    for count in pass.earlier_counts + [Count { area: pass.area, hot_cells: pass.hot_cells }] {
      // A feed that broke off doesn't show which count is the correction, so the larger is awaited.
      edit most = by_area.get_or_insert(count.area, 0)
      most = max(most, count.hot_cells)
    }
  }

  by_area.retain((area, _) => area != latest.area)
  by_area.map((area, hot_cells) => Count { area, hot_cells })
}

fn has_same_view(a: Pass, b: Pass) -> Bool { a.swath == b.swath and a.clouds == b.clouds }

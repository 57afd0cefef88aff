// The wearings of each tag. They can be added and ended, but never removed.
part of tags

type Ledger {
  by_tag: Map<Tag, List<Wearing>> = Map(),
  tags_worn: Map<Wearer, Map<Tag, Size>> = Map(),
}
  // `tags_worn` is an index of the wearings that haven't ended, and has the position of each.
  claim every tag: Tag {
    every wearer: Wearer {
      (@tags_worn.get(wearer) is some(worn) and worn.has(tag))
        == is_open_for(@by_tag.get(tag) else [], wearer)
    }
  }

  claim every tag: Tag {
    every wearer: Wearer {
      if @tags_worn.get(wearer) is some(worn) and worn.get(tag) is some(at) {
        (@by_tag.get(tag) else []).get(at) is some(it) and it.wearer == wearer and not it.is_ended
      }
    }
  }

  // An animal only puts a tag on again after taking it off.
  claim every tag: Tag { are_one_at_a_time(@by_tag.get(tag) else []) }

fn Ledger.wearings(self, tag: Str) -> [Wearing] { @by_tag.get(tag) else [] }

spec fn is_open_for(wearings: [Wearing], wearer: Wearer) -> Bool {
  any it in wearings { it.wearer == wearer and not it.is_ended }
}

spec fn are_one_at_a_time(wearings: [Wearing]) -> Bool {
  every later in 0..wearings.size {
    every earlier in 0..later {
      wearings[earlier].is_ended or wearings[earlier].wearer != wearings[later].wearer
    }
  }
}

// Does nothing if the animal may be wearing that tag already.
fn Ledger.put_on(edit self, tag: Tag, wearing: Wearing) {
  proved require not wearing.is_ended
  spec was = (old self).wearings(tag)
  claim @wearings(tag) == if is_open_for(was, wearing.wearer) { was } else { was + [wearing] }
  claim every other: Tag {
    other == tag or @wearings(other) == (old self).wearings(other)
  }

  edit worn = @tags_worn.get_or_insert(wearing.wearer, Map())
  if worn.has(tag) { return }
  edit wearings = @by_tag.get_or_insert(tag, [])
  worn[tag] = wearings.size
  wearings.push(wearing)
}

// Whether `now` is `was`, with this animal's wearing ended on that day and no other changed.
spec fn is_taken_off(now: [Wearing], was: [Wearing], wearer: Wearer, day: Day) -> Bool {
  now.size == was.size and every at, it in was {
    now[at] == if it.wearer == wearer and not it.is_ended { it.ended_on(day) } else { it }
  }
}

spec fn are_taken_off(now: [Wearing], was: [Wearing], wearers: [Wearer], day: Day) -> Bool {
  now.size == was.size and every at, it in was {
    now[at] == if wearers.has(it.wearer) and not it.is_ended { it.ended_on(day) } else { it }
  }
}

spec fn Wearing.ended_on(self, day: Day) -> Wearing {
  Wearing { ..self, until: day, is_ended: true }
}

// An animal that has already left has no tags, and keeps its day.
fn Ledger.take_off_all_tags(edit self, wearers: [Wearer], day: Day) {
  claim every tag: Tag {
    are_taken_off(@wearings(tag), (old self).wearings(tag), wearers, day)
  }

  for at, wearer in wearers {
    invariant every tag: Tag {
      are_taken_off(@wearings(tag), (old self).wearings(tag), wearers[..at], day)
    }

    if @tags_worn.has(wearer) { @take_off_tags(wearer, day) }
  }
}

// An animal can have several possible tags, after a retag line that may have been about it.
fn Ledger.take_off_tags(edit self, wearer: Wearer, day: Day) {
  claim every tag: Tag {
    is_taken_off(@wearings(tag), (old self).wearings(tag), wearer, day)
  }

  worn = @tags_worn.swap_remove(wearer) else panic("the wearer was found by its tag")
  for tag, at in worn {
    invariant every other: Tag {
      was = (old self).wearings(other)
      now: [Wearing] = @by_tag.get(other) else []
      if worn.has(other) and not _rest.has(other) {
        is_taken_off(now, was, wearer, day)
      } else {
        now == was
      }
    }

    edit wearings = @by_tag.get(tag) else panic("put_on fills both maps")
    edit wearing = wearings[at]
    (wearing.until, wearing.is_ended) = (day, true)
  }
}

part of tags

// The stages of a line that isn't a repeat follow. In the first, a stranger may be added.
spec fn Ledger.adds_stranger_to(self, before: Ledger, change: Change, animals: [Animal]) -> Bool {
  (was, now) = (before.wearings(change.tag), @wearings(change.tag))
  (every tag: Tag { tag == change.tag or @wearings(tag) == before.wearings(tag) })
    and is_open_for(now, stranger_on(change))
    and (now == was
      or (now.size == was.size + 1
        and now[..was.size] == was
        and now[was.size].wearer == stranger_on(change)
        and not now[was.size].is_ended
        and began_when_free(change, now[was.size], was, animals)))
}

// In the second, the line is counted and the tags come off. That leaves nothing to do but give out
// the new one.
spec fn Ledger.is_part_way(
  self,
  before: Ledger,
  change: Change,
  animals: [Animal],
  sales: [Departure],
) -> Bool {
  is_counted(change, before.wearings(change.tag), animals, sales)
    and @ends_only_whats_certain(before, change, animals, sales)
    and @shows_any_stranger(before, change, animals)
    and @adds_nothing_else(before, change, animals)
}

// In the third, these animals get the new tag, and nothing else changes.
spec fn Ledger.adds_new_tag_to(
  self,
  before: Ledger,
  retag: Change,
  new_tag: Tag,
  wearers: [Wearer],
  animals: [Animal],
) -> Bool {
  (was, now) = (before.wearings(new_tag), @wearings(new_tag))
  (every tag: Tag { tag == new_tag or @wearings(tag) == before.wearings(tag) })
    and (every wearer in wearers { is_open_for(now, wearer) })
    and now.size >= was.size
    and (every at, it in was { now[at] == it })
    and every at in was.size..now.size {
      wearers.has(now[at].wearer)
        and now[at].start.replaced_tag == retag.tag
        and now[at].begins(retag.line, day_of(retag), animals)
    }
}

proof fn meaning_one(
  wearers: [Wearer],
  wearer: Wearer,
  change: Change,
  rivals: [Wearing],
  animals: [Animal],
) {
  require wearers.size > 0 and lists_meant(wearers, change, rivals, animals)
  claim means_only(change, wearer, rivals, animals) == (wearers == [wearer])
}

proof fn ending(
  now: Ledger,
  seen: Ledger,
  before: Ledger,
  change: Change,
  wearers: [Wearer],
  losing_tags: [Wearer],
  animals: [Animal],
  sales: [Departure],
) {
  spec rivals = before.wearings(change.tag)

  require change.repeats is none, is_counted(change, before.wearings(change.tag), animals, sales)
  require wearers.size > 0 and lists_meant(wearers, change, rivals, animals)
  require every wearer: Wearer {
    losing_tags.has(wearer) == (wearers == [wearer] or counts_out(change, wearer, animals, sales))
  }

  require if fits_any(change, rivals, animals) {
    identical(seen, before)
  } else {
    seen.adds_stranger_to(before, change, animals)
  }

  require every tag: Tag {
    are_taken_off(now.wearings(tag), seen.wearings(tag), losing_tags, day_of(change))
  }

  claim now.is_part_way(before, change, animals, sales)

  prove every wearer: Wearer {
    means_only(change, wearer, rivals, animals) == (wearers == [wearer])
  } by {
    meaning_one(wearers, wearer, change, rivals, animals)
  }

  prove now.ends_only_whats_certain(before, change, animals, sales)
}

// Whether these are the wearers of the wearings that fit the line, once each.
spec fn lists_wearers(
  wearers: [Wearer],
  change: Change,
  must_be_earlier: Bool,
  rivals: [Wearing],
  animals: [Animal],
) -> Bool {
  wearers.all_distinct(it => it)
    and wearers.size == rivals.count(
      it => fits(change, it, animals) and (comes_after(change, it) or not must_be_earlier)
    )
    and every wearer: Wearer {
      wearers.has(wearer) == any it in rivals {
        it.wearer == wearer
          and fits(change, it, animals)
          and (comes_after(change, it) or not must_be_earlier)
      }
    }
}

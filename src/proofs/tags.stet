part of tags

// The three stages of `Register.apply` follow. In the first, a stranger may be added.
spec fn Ledger.adds_stranger_to(self, before: Ledger, change: Change, animals: [Animal]) -> Bool {
  (was, now) = (before.wearings(change.tag), @wearings(change.tag))
  (every tag: Tag { tag == change.tag or @wearings(tag) == before.wearings(tag) })
    and is_open_for(now, stranger_on(change))
    and (now == was
      or (now.size == was.size + 1
        and now[..was.size] == was
        and now[was.size].wearer == stranger_on(change)
        and not now[was.size].is_ended
        and began_when_free(change, now[was.size], was, animals)))
}

// In the second, the tags come off. That leaves nothing to do but give out the new one.
spec fn Ledger.is_part_way(self, before: Ledger, change: Change, animals: [Animal]) -> Bool {
  @ends_only_whats_certain(before, change, animals)
    and @shows_any_stranger(before, change, animals)
    and @adds_nothing_else(before, change, animals)
}

// In the third, each animal that the line could mean gets the new tag.
proof fn retagging_one(
  now: Ledger,
  was: Ledger,
  before: Ledger,
  change: Change,
  new_tag: Tag,
  wearing: Wearing,
  animals: [Animal],
) {
  require was.is_part_way(before, change, animals), change.new_tag == new_tag
  require could_mean(change, wearing.wearer, before.wearings(change.tag), animals)
  require wearing.begins(change.line, day_of(change), animals), wearing.replaced_tag == change.tag
  require now.wearings(new_tag) == was.wearings(new_tag)
    or now.wearings(new_tag) == was.wearings(new_tag) + [wearing]
  require every other: Tag {
    other == new_tag or now.wearings(other) == was.wearings(other)
  }

  claim now.is_part_way(before, change, animals)
}

// Why each change to the entries keeps them standing for the list of items.

part of holders

proof fn only_holder(items: Items, key: Meaning) {
  claim if items.count(key) == 0 { items.sum(key) == 0 }
  claim if items.count(key) == 1 {
    any held in items.all { held.key == key and held.item == items.sum(key) }
  }

  decreases items.all.size

  if items.all.size > 0 {
    only_holder(Items { all: items.all[..items.all.size - 1] }, key)
  }
}

proof fn one_fewer(items: Items, gone: Int) {
  spec rest = Items { all: items.all.without(gone) }

  require 0 <= gone < items.all.size

  claim every key: Meaning {
    is_its = key == items.all[gone].key
    rest.count(key) == items.count(key) - Int(is_its)
      and rest.sum(key) == items.sum(key) - if is_its { Int(items.all[gone].item) } else { 0 }
  }
}

proof fn found_entry(
  entries: [Entry],
  groups: Map<(Size, Key), Group>,
  tally: Size,
  blobs: Arena,
  items: Items,
  at: Int,
) {
  require stand_for(entries, groups, tally, blobs, items), 0 <= at < entries.size
  claim is_counted(
    entries[at],
    groups.get((tally, key_of(entries[at]))),
    entries[at].meaning(blobs),
    items,
  )
  claim every held in items.all { nowhere < held.item < several }
}

proof fn first_holder(
  before: [Entry],
  after: [Entry],
  groups: Map<(Size, Key), Group>,
  tally: Size,
  blobs: Arena,
  items: Items,
  added: Entry,
) {
  spec key = added.meaning(blobs)

  require stand_for(before, groups, tally, blobs, items), have_gained(after, before, added)
  require nowhere < added.holder < several
  require every entry in before { entry.meaning(blobs) != key }

  claim items.count(key) == 0
  claim stand_for(after, groups, tally, blobs, Items {
    all: items.all + [Held { item: added.holder, key }],
  })

  unfold stand_for(before, groups, tally, blobs, items)
  only_holder(items, key)
  members(after, before, added)
}

proof fn members(after: [Entry], before: [Entry], added: Entry) {
  require have_gained(after, before, added)
  claim after.has(added) and every entry in before { after.has(entry) }
  claim every entry in after { entry == added or before.has(entry) }
}

proof fn last_holder(
  before: [Entry],
  after: [Entry],
  groups: Map<(Size, Key), Group>,
  tally: Size,
  blobs: Arena,
  items: Items,
  at: Int,
  gone: Int,
) {
  spec rest = Items { all: items.all.without(gone) }

  require stand_for(before, groups, tally, blobs, items),
    0 <= at < before.size,
    0 <= gone < items.all.size
  require have_gained(before, after, before[at]), nowhere < before[at].holder < several
  require items.all[gone].key == before[at].meaning(blobs)

  claim rest.count(items.all[gone].key) == 0 and stand_for(after, groups, tally, blobs, rest)

  members(before, after, before[at])

  prove rest.count(items.all[gone].key) == 0
  prove are_distinct(after, blobs)
}

proof fn no_entries(
  entries: [Entry],
  groups: Map<(Size, Key), Group>,
  tally: Size,
  blobs: Arena,
  items: Items,
) {
  claim if stand_for(entries, groups, tally, blobs, items) and items.all.size == 0 {
    entries.size == 0
  }
}

// An entry stays, and the items that have its key change.
proof fn other_holders(
  entries: [Entry],
  groups: Map<(Size, Key), Group>,
  regrouped: Map<(Size, Key), Group>,
  tally: Size,
  blobs: Arena,
  items: Items,
  changed: Items,
  at: Int,
  holder: u32,
) {
  spec (key, place) = (entries[at].meaning(blobs), (tally, key_of(entries[at])))
  spec updated = Entry { ..entries[at], holder }

  require 0 <= at < entries.size
  require stand_for(entries, groups, tally, blobs, items)
  require every other: (Size, Key) { other == place or regrouped.get(other) == groups.get(other) }
  require every held in changed.all {
    items.all.has(held) or held.key == key and nowhere < held.item < several
  }

  require every other: Meaning {
    other == key
      or changed.count(other) == items.count(other) and changed.sum(other) == items.sum(other)
  }

  require is_counted(updated, regrouped.get(place), key, changed)

  claim stand_for(entries.with_item_at(at, updated), regrouped, tally, blobs, changed)

  prove entries.without(at).count_of(entries[at]) == 0
  prove every other, entry in entries { other == at or entry != entries[at] }

  prove updated == entries[at] or entries.count_of(updated) == 0
}

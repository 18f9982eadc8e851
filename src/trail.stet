// A list that only grows, and whose copies share their items, so a long one is cheap to copy.
pub type Trail<T: Owned> { newest: Frozen<Link<T>>? = none }

data Link<T: Owned> { item: T, earlier: Trail<T> }

// Oldest first.
pub spec fn Trail.items(self) -> [T] {
  link = @newest else return []
  link.earlier.items() + [link.item]
}

pub fn Trail.new<T: Owned>() -> Trail<T> {
  claim result.items().is_empty()

  Trail {}
}

pub fn Trail.push(edit self, take item: T) {
  claim identical(@items(), (old self).items() + [old item])

  @newest = Frozen.of(Link { item, earlier: self })
}

// Takes a step for each item that's newer than the one it finds.
pub fn Trail.last_where<T: Copy + Owned>(self, is_wanted: fn(T) -> Bool) -> T? {
  claim identical(result, @items().last_where(is_wanted))

  var rest = copy self
  while rest.newest is some(link) {
    invariant identical(rest.items().last_where(is_wanted), @items().last_where(is_wanted))

    if is_wanted(link.item) { return link.item }
    rest = link.earlier
  }

  none
}

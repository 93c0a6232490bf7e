fn file(name: Str, size: Int, seconds: Int) -> Entry {
  Entry.new(name, :file, size: size, modified: Moment.from_seconds(seconds))
}

fn names_by(order: Order) -> Text {
  entries: List<Entry> = [
    file("c", 5, 30),
    file("B", 9, 10),
    Entry.new("z", :folder),
    file("b", 5, 10),
    file("a", 1, 20),
  ]

  order.sorted(entries).map(entry => entry.name).join(" ")
}

expect names_by(Order {}) == "z a B b c"
expect names_by(Order { is_reversed: true }) == "z c b B a"
expect names_by(Order { key: :size }) == "z B b c a"
expect names_by(Order { key: :size, is_reversed: true }) == "z a c b B"
expect names_by(Order { key: :modified }) == "z c a B b"
expect Order {}.reversed().next().next().next() == Order {}

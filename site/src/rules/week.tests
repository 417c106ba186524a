import ./generator { generate }

test "each day has the things of the day before, and what's new" {
  expect Day.all.map(day => day.things().map(thing => thing.name).join(" ")) == [
    "shoe wool cup box",
    "shoe wool cup candle box",
    "shoe wool cup candle box basket",
    "shoe wool cup candle cat box basket",
    "shoe wool cup candle cat box basket trunk",
    "shoe wool cup candle umbrella cat box basket trunk",
    "shoe wool cup candle umbrella cat box basket trunk",
  ]
}

test "a thing is in the room from the day whose news first names it" {
  var news_so_far = ""
  for day in Day.all {
    news_so_far.add(day.news)
    expect day.things() == Thing.all.filter(thing => news_so_far.contains(thing.name))
  }
}

test "Pip casts spells on every thing that a day has" {
  for day in Day.all {
    spells = List.filled_by(30, seed => generate(day, u32(seed))).flat_map(it => it.undoing())
    expect Thing.all.filter(thing => spells.any(spell => spell.subject() == thing)) == day.things()
  }
}

test "the days follow one another, and nothing follows Sunday" {
  expect Day.all.map(day => day.next()?.title else "")
    == ["Tuesday", "Wednesday", "Thursday", "Friday", "Saturday", "Sunday", ""]
}

import ../rules/players { absent, fickle, play_out, straight_to_fish }
import ../rules/plover { Wish }

fn expect_records_to_read_back(player: fn(Night) -> Wish) {
  var life = Life {}
  while not life.is_summer_over() {
    var game = life.next_night()
    play_out(edit game, player)
    record = Record(life.after(game), game)
    expect record.eggs_lost() == life.eggs - game.eggs and record.plan().wind == game.wind
    expect json.try_decode<Record>(json.encode(record)) == record
    life = record.life
  }
}

test "every night of a summer has a record, which reads back exactly" {
  expect_records_to_read_back(absent)
  expect_records_to_read_back(straight_to_fish)
  expect_records_to_read_back(fickle)
  expect_records_to_read_back(_ => Wish { flies: true })
}

import ../rules/players { absent, fickle, play_out, skilled }
import ../rules/plover { Wish }

fn expect_records_to_read_back(player: fn(Night) -> Wish) {
  var so_far = Season {}
  while not so_far.is_over() {
    var game = so_far.next_night()
    play_out(edit game, player)
    record = Record(so_far.after(game), game)
    expect record.eggs_lost() == so_far.eggs - game.eggs and record.plan().wind == game.wind
    expect json.try_decode<Record>(json.encode(record)) == record
    so_far = record.season
  }
}

test "every night of a season has a record, which reads back exactly" {
  expect_records_to_read_back(absent)
  expect_records_to_read_back(skilled)
  expect_records_to_read_back(fickle)
  expect_records_to_read_back(_ => Wish { flies: true })
}

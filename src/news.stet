// What has happened lately, for the players who are connected. Each connection keeps its own place
// in the news, so a slow one holds nobody up.
import server/store
import ./player { Name }

const items_kept = 500

// The player who caused an item isn't told it, since they've had a reply.
data Item { cause: Name?, text: Text }

// Items are numbered from 1.
pub type News { items: store.Table<Int, Item> = store.Table(), pub readonly latest: Int = 0 }
pub News is store.Tables

pub fn News.new() -> News { News {} }

pub fn News.announce(edit self, cause: Name?, text: Str) {
  @latest += 1
  @items.insert(@latest, Item { cause, text })
  @items.remove(@latest - items_kept)
}

// Returns what to send a player who has been told everything up to the item `told`.
pub fn News.since(self, told: Int, player: Name) -> Text {
  var text = ""
  if @latest - told > items_kept { text.add("* You fell behind, and missed some news.\n\n") }
  for row in @items.all().after(told) {
    item = row.value()
    if item.cause != player { text.add("* {item.text}\n\n") }
  }

  text
}

test "old news is dropped, and a reader who missed it is told" {
  var news = News()
  for number in 1..=501 { news.announce("ann", "item {number}") }
  expect news.items.size() == 500
  expect news.since(500, "bo") == "* item 501\n\n" and news.since(500, "ann") == ""
  expect news.since(1, "bo").starts_with("* item 2\n")
  expect news.since(0, "bo").starts_with("* You fell behind, and missed some news.\n\n* item 2\n")
}

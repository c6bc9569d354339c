// The notes that players share. There's a page for each bell, and one for the yard as a whole.
import server/store
import ./bell { BellId }
import ./pages
import ./player { Name }

pub type Topic = yard | bell(BellId)

// How a command names it.
pub fn Topic.word(self) -> Text {
  match self {
    :yard => "yard"
    :bell(id) => "{id}"
  }
}

pub fn Topic.title(self) -> Text {
  match self {
    :yard => "the yard"
    :bell(id) => "bell {id}"
  }
}

pub data Entry { author: Name, text: Text }

// The key is a topic's word, and then the note's number within the topic.
pub type Notebook { entries: store.Table<(Text, Int), Entry> = store.Table() }
pub Notebook is store.Tables

pub fn Notebook.new() -> Notebook { Notebook {} }

pub fn Notebook.count(self, topic: Topic) -> Int { @entries.count_under(topic.word()) }

pub fn Notebook.add(edit self, topic: Topic, entry: Entry) {
  @entries.insert((topic.word(), @count(topic) + 1), entry)
}

pub fn Notebook.page(self, topic: Topic, before: Int?) -> Text {
  if @count(topic) == 0 { return "There are no notes to show on {topic.title()}." }

  rows = @entries.all()
    .under(topic.word())
    .before((topic.word(), before else Int.max_value()))
    .reversed()
    .limit(pages.rows_to_fetch)
    .to_list()
  lines = rows.map((((_, number), entry)) => (number, "{number}. {entry.author}: {entry.text}"))
  pages.render("Notes on {topic.title()}, newest first:", lines, "notes {topic.word()}")
}

// Turns a player's line into a command.
import ./bell { BellId }
import ./casting { Band, Cut, Shavings, Targets }
import ./forks { Fork }
import ./notebook { Topic }
import ./player { Bench, Name, parse_name }
import ./scale { Note, Tone }

pub const max_line_size = 512

pub table Verb | arguments: Str       | summary: Str {
  guide        | ""                   | "learn how to tune a bell"
  cast         | "NOTE"               | "pour a rough bell: do re mi fa sol la ti high-do"
  bells        | ""                   | "list the bells that you keep"
  show         | "BELL"               | "see a bell's wall, and the tones wanted of it"
  mount        | "BELL"               | "put one of your bells on a lathe"
  unmount      | ""                   | "put it back on your bench"
  strike       | ""                   | "hear which fork each of its tones is nearest"
  listen       | "TONE FORK ..."      | "count pulses against forks: 100, 105 and on to 1000"
  cut          | "[BELL] BAND N ..."  | "shave N tenths of a millimeter off each band named"
  trim         | "[BELL] BAND MM ..." | "bring each band named to MM millimeters"
  note         | "BELL|yard TEXT"     | "pin up a note for everyone"
  notes        | "BELL|yard [BEFORE]" | "read the notes"
  hand         | "BELL PLAYER"        | "hand an unfinished bell to another player"
  bench        | "shut|open"          | "refuse handovers, or take them again"
  leave        | "BELL"               | "leave it in the yard for anyone to finish"
  yard         | "[BEFORE]"           | "see the lathes, and the bells left for anyone"
  adopt        | "BELL"               | "take on a bell that was left in the yard"
  scrap        | "BELL"               | "break up a ruined bell, for good"
  offer        | "BELL"               | "ask the tower to accept one of your bells"
  tower        | ""                   | "see the seated bells, and hear them all"
  gallery      | "[BEFORE]"           | "see the bells that lost their seats"
  rings        | "[BEFORE]"           | "see the rings of eight that have been dedicated"
  ring         | "BELL BELL"          | "ring two accepted bells together"
  help         | ""                   | "see this list"
  quit         | ""                   | "go home (your work is saved)"
}

pub fn Verb.usage(self) -> Text { "{@name} {@arguments}".trim_end() }

// An action changes the yard, and a query only looks at it.
pub type Action =
  | cast(Note)
  | mount(BellId)
  | unmount
  | cut(BellId?, List<Cut>)
  | trim(BellId?, Targets)
  | hand(BellId, Name)
  | bench(Bench)
  | leave(BellId)
  | adopt(BellId)
  | scrap(BellId)
  | offer(BellId)
  | note(Topic, Text)

pub type Query =
  | bells
  | show(BellId)
  | strike
  | listen(Tone, List<Fork>)
  | yard(before: BellId?)
  | tower
  | gallery(before: BellId?)
  | rings(before: Int?)
  | ring(BellId, BellId)
  | notes(Topic, before: Int?)
  | guide
  | help

pub type Command = action(Action) | query(Query) | quit

pub type ParseError = unknown | misused(Verb) | unprintable

pub fn ParseError.explain(self) -> Text {
  match self {
    :unknown => "that isn't a command. Try help."
    :misused(verb) => "write `{verb.usage()}` to {verb.summary}."
    :unprintable => "a line has to be UTF-8 text, with no control characters."
  }
}

pub fn is_printable(text: Str) -> Bool {
  not text.chars.any(character => character.is_unsafe_to_print())
}

pub fn parse(line: [u8]) -> Command fails ParseError {
  text = line.trim().utf8() else fail ParseError.unprintable
  if not is_printable(text) { fail ParseError.unprintable }

  (first, rest) = text.cut(' ')
  verb = Verb.from_name(first.lower_ascii()) else fail ParseError.unknown
  parse_arguments(verb, (rest else "").trim()) else fail ParseError.misused(verb)
}

fn parse_arguments(verb: Verb, text: Str) -> Command? {
  lowered = text.lower_ascii()
  words = lowered.words().list()
  match (verb, words[..]) {
    (:cast, [note]) => :action(:cast(try parse_note(note)))
    (:bells, []) => :query(:bells)
    (:show, [id]) => :query(:show(try parse_number(id)))
    (:mount, [id]) => :action(:mount(try parse_number(id)))
    (:unmount, []) => :action(:unmount)
    (:strike, []) => :query(:strike)
    (:listen, [tone, _, ..]) =>
      :query(:listen(try Tone.from_name(tone), try parse_forks(words[1..])))
    (:cut, [first, _, ..]) if parse_number(first) is some(id) =>
      :action(:cut(id, try parse_cuts(words[1..])))
    (:cut, [_, ..]) => :action(:cut(none, try parse_cuts(words)))
    (:trim, [first, _, ..]) if parse_number(first) is some(id) =>
      :action(:trim(id, try parse_targets(words[1..])))
    (:trim, [_, ..]) => :action(:trim(none, try parse_targets(words)))
    (:note, [topic, _, ..]) => :action(:note(try parse_topic(topic), text[topic.size..].trim()))
    (:notes, [topic]) => :query(:notes(try parse_topic(topic), none))
    (:notes, [topic, number]) => :query(:notes(try parse_topic(topic), try parse_number(number)))
    (:hand, [id, name]) => :action(:hand(try parse_number(id), try parse_name(name)))
    (:bench, [choice]) => :action(:bench(try Bench.from_name(choice)))
    (:leave, [id]) => :action(:leave(try parse_number(id)))
    (:yard, []) => :query(:yard(none))
    (:yard, [id]) => :query(:yard(try parse_number(id)))
    (:adopt, [id]) => :action(:adopt(try parse_number(id)))
    (:scrap, [id]) => :action(:scrap(try parse_number(id)))
    (:offer, [id]) => :action(:offer(try parse_number(id)))
    (:tower, []) => :query(:tower)
    (:gallery, []) => :query(:gallery(none))
    (:gallery, [id]) => :query(:gallery(try parse_number(id)))
    (:rings, []) => :query(:rings(none))
    (:rings, [number]) => :query(:rings(try parse_number(number)))
    (:ring, [first, second]) => :query(:ring(try parse_number(first), try parse_number(second)))
    (:guide, []) => :query(:guide)
    (:help, _) => :query(:help)
    (:quit, []) => :quit
    else => none
  }
}

fn parse_cuts(words: [Str]) -> List<Cut>? {
  var cuts = List<Cut>()
  for pair in words.chunks(2) {
    [band, count] = pair else return none
    cuts.push(Cut {
      band: try Band.from_name(band),
      shavings: try Shavings.of(try parse_number(count)),
    })
  }

  cuts
}

fn parse_targets(words: [Str]) -> Targets? {
  var targets = Targets()
  for pair in words.chunks(2) {
    [name, millimeters] = pair else return none
    band = try Band.from_name(name)
    if targets.has(band) { return none }
    targets[band] = try parse_thickness(millimeters)
  }

  targets
}

// Reads millimeters as `show` prints them, and returns tenths.
fn parse_thickness(word: Str) -> Int? {
  (whole, rest) = word.cut('.')
  tenth = try rest
  if whole.size > 2 or tenth.size != 1 { return none }
  10 * (try parse_number(whole)) + (try parse_number(tenth))
}

fn parse_forks(words: [Str]) -> List<Fork>? {
  var forks = List<Fork>()
  for word in words { forks.push(try Fork.of(try parse_number(word))) }
  forks
}

fn parse_topic(word: Str) -> Topic? {
  if word == "yard" { :yard } else { :bell(try parse_number(word)) }
}

fn parse_note(word: Str) -> Note? { Note.all.first_where(note => note.label == word) }

fn parse_number(word: Str) -> Int? { Int.of(try word.parse_digits(10)) }

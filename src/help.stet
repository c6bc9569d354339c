// What the yard tells a newcomer.
import ./casting { Band }
import ./protocol { Verb }
import ./scale { Tone }

pub fn commands() -> Text {
  Verb.all.map(verb => "{verb.usage().pad_end(26)}{verb.summary}").join("\n")
}

pub fn guide() -> Text {
  """
    A bell sounds five tones at once, and a rough casting is sharp in all of them.
    1. Cast a bell and mount it. Strike it to hear which fork each tone is nearest.
    2. Listen to a tone against two forks. Ten pulses mean that it's 1 Hz from the
       fork, but not on which side. If `listen hum 125 130` gives 37 and 13 pulses,
       the hum is 128.7 Hz.
    3. Cut. `cut 1 crown 8` takes 8 shavings off the crown of bell 1, and is refused
       unless that bell is on your lathe. With no number, a cut or a trim goes to
       whichever bell you have mounted, even if it isn't the one that you meant.
       In ordinary metal, one shaving moves the tones by this many Hz:
    {chart()}
       A band may respond up to a fifth more or less than that, and each cut drags
       the other tones down too. So take half of what you think, and listen again.
       Or work to a measurement: `trim 1 crown 14.9` cuts the crown down to 14.9
       mm. Unlike a cut, it takes nothing more off if it's sent twice.
    4. Metal never goes back. If you go flat, the lip can raise the tones a little.
    5. Offer the bell once every tone is within the tolerance that `show` posts.
       The tower plays every hour, and a bell that only scraped in will be heard.
    6. The tower has one seat for each note. A bell's error is the sum of its five
       tones' distances from their posted pitches, in pulses. To take a seat that's
       filled, yours needs a smaller error. The other bell goes to the gallery.
    7. When all eight seats are filled and no two bells disagree, the ring is
       finished, and takes no more offers. The next hour plays it, dedicates it
       with thanks to its tuners, and empties the seats for a new ring.
    """
}

fn chart() -> Text {
  heading = " ".repeat(14) + Tone.all.map(tone => tone.name.pad_start(9)).join("")
  rows = Band.all.map(band => {
    "     {band.name.pad_end(9)}{band.drop.map(drop => shift(drop).pad_start(9)).join("")}"
  })

  "{heading}\n{rows.join("\n")}"
}

// `drop` is in hundredths of a hertz, and is negative if the tone rises.
fn shift(drop: Int) -> Text {
  if drop == 0 { return "." }
  "{if drop > 0 { "-" } else { "+" }}{drop.abs() / 100}.{(drop.abs() % 100).zero_pad(2)}"
}

expect chart().contains("waist        -0.03        .    -0.08    -0.40    -0.05\n")
expect chart().ends_with("lip          +0.05    +0.08    +0.10    +0.12    +0.15")

test "the help lists trim after cut, and the guide names the bell in both" {
  expect commands().contains(
    "off each band named\ntrim [BELL] BAND MM ...   bring each band named to MM millimeters\n"
  )
  expect commands().contains("\ncut [BELL] BAND N ...     shave")
  expect guide().contains(each("`cut 1 crown 8`", "`trim 1 crown 14.9`"))
}

test "the help fits a narrow terminal" {
  expect each(commands(), guide()).lines().all(line => line.size <= 80)
}

// The experimenter's log, which gets worse with each trial.
import random { Rng }

// One row for each of the first twelve trials. A # stands for one of the sheet's specimens.
const decline: List<List<Text>> = [
  [
    "Apparatus in good order. Specimens are socks and can have no view of the procedure. Expect to publish by spring.",
    "New notebook. Sharpened four pencils. It is difficult to see what could go wrong with socks.",
  ],
  [
    "Minor irregularities, attributed to humidity. I have been asked not to call Specimen # \"difficult\".",
    "Results promising. Specimen # was found some way from where I left it. There is a draft.",
  ],
  [
    "Requested a second needle. The committee asks what is wrong with the first. Nothing is wrong with the first.",
    "Tried mending one sock at a time, as a control. The others watched. The control has been discontinued.",
  ],
  [
    "Caught myself explaining to Specimen # that the order is not personal. This is not in the protocol.",
    "Second needle refused. Ate lunch in the corridor so as not to appear to sit with any one of them.",
  ],
  [
    "My assistant has transferred to Gloves, where the specimens arrive in pairs and are said to be content.",
    "Reviewer 2 asks whether I have considered buying new socks. I have prepared a reply of forty pages.",
  ],
  [
    "Halfway. Told my family that the work concerns networks. Specimen # was in my coat pocket and heard.",
    "Funding renewed, owing to a clerical error. I wrote to point it out. They have not answered.",
  ],
  [
    "Slept in the laboratory. Woke with Specimen # on my hand. The others know.",
    "Have stopped wearing socks to work. It was being taken as a statement.",
  ],
  [
    "The hypothesis was on a card. I cannot find the card. The trials continue.",
    "Asked the needle whether it is happy. Recorded no response. Recorded my own, and then struck it out.",
  ],
  [
    "It has been pointed out that I also go from one thing to another and finish none. Noted.",
    "A colleague from graduate school has a comet named after her. I have been bitten by Specimen #.",
  ],
  [
    "Above, beneath. Above, beneath. I no longer remember which side I went in on.",
    "Drafted my resignation. Left it half finished to attend to another letter.",
  ],
  [
    "A hole is only a place where there is no sock. By that measure most things are holes.",
    "The lights are on a motion sensor. They went off at ten past two. I was here.",
  ],
  [
    "Final trial. I thank the committee. Specimen # may have the chair.",
    "Final trial. No conclusions. My feet are cold and I cannot bring myself to choose.",
  ],
]

const afterward: List<Text> = [
  "The study has ended. More socks have been delivered.",
  "Present.",
  "No remarks. Specimen # has offered to take the minutes.",
  "The experimenter was not available. This entry was made by Specimen #.",
  "I have been given a letter. I am Specimen J.",
  "Got into the drawer, briefly, to see. It is not so bad.",
  "See previous trial. See next trial.",
  "Nobody has collected these sheets for some time.",
]

pub fn log_entry(trial: Int, specimen: Str, edit rng: Rng) -> Text {
  require trial >= 1

  entries = decline.get(trial - 1) else afterward
  entries[rng.below(entries.size)].replace("#", specimen)
}

// Morale at each of the first twelve trials, as a percentage.
pub const readings: [Int; 12] = [100, 94, 83, 75, 58, 52, 41, 30, 19, 11, 4, 1]

pub fn percent(trial: Int) -> Int {
  require trial >= 1

  if trial <= readings.size { readings[trial - 1] } else { 0 }
}

// The experimenter never feels better.
claim every trial in 1..1000 { percent(trial + 1) <= percent(trial) }

// It reaches 0% at trial 13, and not before.
claim every trial in 1..1000 { (percent(trial) == 0) == (trial >= 13) }

test "every trial has an entry that fits three lines" {
  expect decline.size == readings.size
  expect (decline.join([]) + afterward).all(entry => entry.size <= 120)

  var rng = random.new(each(0..4))
  expect not log_entry(each(1..15), "A", edit rng).contains("#")
}

// What the laboratory has observed of each sock before the trial. Nothing here is given the thread,
// so no note can hint at the answer.
import random { Rng }
import ./board { Board, SockId }
import ./figure
import ./grid { Direction }
import ./knit { Knit }

// `conduct` is a whole sentence that names the specimen. `history` is left out of a full margin.
pub data Case { knit: Knit, conduct: Text, demand: Text?, history: Text }

// A # stands for the letter of a sock that this one touches.
const conducts: List<Text> = [
  "claims to have been here first.",
  "says that it is fine. It is not fine.",
  "has asked what # has that it lacks.",
  "will not be filed next to #. It is.",
  "counts the stitches that # receives.",
  "describes # as \"mostly acrylic\".",
  "was told that # is just a colleague.",
  "can smell # on the thread.",
  "enlarged its own hole for attention.",
  "waited up.",
  "refers to the needle as \"my needle\".",
  "was once worn with #. Neither will discuss it.",
  "wishes # well, in a tone.",
  "has begun copying #'s cuff.",
  "is not speaking to #. No sock is.",
  "believes the needle can change.",
  "has shrunk, pointedly.",
  "asks if this is about #.",
  "has read the needle's other trials.",
  "moved slightly toward # overnight.",
  "does not mind sharing. Says so hourly.",
  "clings to #. Static was ruled out.",
  "has prepared a short statement.",
  "forgives the needle, in advance, at length.",
  "thinks # is faking its hole.",
  "would like a word with the thimble.",
  "pretends to be asleep when the needle returns.",
  "has named the thread.",
  "regards # as a phase.",
  "came inside out and blames #.",
]

const histories: List<Text> = [
  "Found behind a radiator.",
  "Partner last seen entering a dryer.",
  "Spent a winter in a duvet cover.",
  "Was white until the incident.",
  "Formerly a puppet.",
  "Recovered from a dog.",
  "Attended one wedding.",
  "Left on a night train.",
  "Has held an orange at Christmas.",
  "Labeled Tuesday. Worn on a Friday.",
  "A gift. Never acknowledged.",
  "Boiled in error.",
  "Worn with sandals. Does not recall it.",
  "Partner now works as a duster.",
  "Three years in a gym bag.",
  "Darned before, by someone else.",
  "Came with the building.",
  "Has only ever known left feet.",
  "Knitted during an argument.",
  "Retrieved from a hedge.",
  "Once concealed eleven dollars.",
  "Sold as one of a pair of three.",
  "Survived a moth. Mentions it.",
  "Partner remarried.",
]

// No two socks on a sheet share a pattern, a complaint or a past.
pub fn cases(board: Board, sock_count: Size, edit rng: Rng) -> List<Case> {
  knits = rng.sample(Knit.all, sock_count)
  complaints = rng.sample(conducts, sock_count)
  pasts = rng.sample(histories, sock_count)
  List.filled_by(sock_count, id => {
    rival = rng.choice(neighbors(board, u8(id))) else panic("a sock in a pile touches another")
    Case {
      knit: knits[id],
      conduct: conduct(u8(id), knits[id], complaints[id], rival),
      demand: board.demand_of(u8(id)).map(on_top => "Demands {on_top} on top."),
      history: pasts[id],
    }
  })
}

fn conduct(sock: SockId, knit: Knit, complaint: Str, rival: SockId) -> Text {
  "Specimen {figure.letter(sock)}, {knit.title}, {complaint.replace("#", figure.letter(rival))}"
}

fn neighbors(board: Board, sock: SockId) -> List<SockId> {
  var found = List<SockId>()
  for spot in 0..grid.area {
    if board.squares[spot].sock() != sock { continue }
    for direction in Direction.all {
      next = board.next(spot, direction) else continue
      if board.squares[next].sock() is some(other) and other != sock { found.push_unique(other) }
    }
  }

  found
}

// Counts of the messages that a run has put on its links.
import ./address { NodeId }
import ./messages { Message }

// The first tries of each kind of message. A bounce is one kind of answer.
pub data Load { adverts: Int = 0, lookups: Int = 0, notices_and_answers: Int = 0, traffic: Int = 0 }

pub fn Load.count(edit self, message: Message) {
  match message {
    :advert(_) => @adverts += 1
    :lookup(_) => @lookups += 1
    :packet(_) if message.traffic() is none => @notices_and_answers += 1
    :packet(_) => @traffic += 1
  }
}

// What the retries have cost. Repeats and acknowledgments count when they're sent.
pub data RetryLoad {
  // The repeats on each link, in both directions. The lower id comes first.
  repeats: Map<(NodeId, NodeId), Int> = Map(),
  acknowledgments: Int = 0,
  discarded: Int = 0,
  abandoned: Int = 0,
  most_held: Size = 0,
}

pub fn RetryLoad.count_repeat(edit self, from: NodeId, to: NodeId) {
  @repeats.increment((min(from, to), max(from, to)))
}

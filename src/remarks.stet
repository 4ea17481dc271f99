// What's called up and down the house while the pupil walks. Mother moves about, so a remark
// doesn't say where she is.
import bytes { Bytes }

pub type Topic = call | again | progress | shove | modern

fn lines_on(topic: Topic) -> List<Text> {
  match topic {
    :call => [
      "Under the window: \"ARE YOU COMING OR WHAT?\"",
      "Under the window: \"WE'VE GOT A BALL AND MOST OF A BAT!\"",
      "Under the window: \"NIGEL'S FOUND A DEAD THING!\"",
      "Under the window: \"WE'RE BEING REALLY QUIET LIKE YOU SAID!\"",
      "Under the window: \"IT WASN'T DEAD!\"",
      "Under the window: \"PRIYA SAYS YOU'RE IN GOAL!\"",
      "Under the window: \"WE'RE COUNTING TO TEN AND THEN WE'RE COUNTING AGAIN!\"",
      "Under the window: \"NIGEL'S STUCK IN THE RAILINGS!\"",
      "Under the window: \"THE ICE CREAM VAN'S LEAVING!\"",
      "Under the window: \"IS THIS THE RIGHT HOUSE?\"",
      "Under the window: \"BRING BUTTER! FOR NIGEL!\"",
    ]
    :again => [
      "Mother: \"That's it, dear. Slowly, and get it right.\"",
      "Mother: \"You always did have trouble with that bar.\"",
      "Father, from behind a newspaper somewhere: \"Haven't we had this bit?\"",
      "Mother: \"Miss Pym says repetition is the mother of skill. I'm the other one.\"",
      "Mother: \"Curved fingers!\" You curl your toes.",
      "Mother: \"Are you counting? I can't hear you counting.\"",
      "Grandad, in the attic, hums the next note to help.",
    ]
    :progress => [
      "Mother: \"Lovely, dear. Such a woody tone.\"",
      "Mother: \"Nice and steady. Almost a walking pace.\"",
      "Mother: \"You sound so far away when you play with feeling.\"",
      "Father, to nobody: \"That piano wants a few nails in it.\"",
      "Mother, to Father: \"We just can't keep the child off it.\"",
      "Mother: \"A little less foot, dear.\"",
    ]
    :shove => [
      "You shove Czerny onto the keys. He lands on eleven of them, and sets off.",
      "Czerny meets the keys with all four feet and the air of a misunderstood genius.",
      "One shove, and Czerny opens with a chord that he's been saving.",
    ]
    :modern => [
      "The cat leaves by the bass end. Mother: \"Was that Schoenberg? Very brave.\"",
      "The cat stalks off. Mother: \"I don't pretend to understand it, dear.\"",
      "The cat ends on a sneeze. Father: \"They'd give that a prize, nowadays.\"",
    ]
  }
}

// Takes each topic's remarks in turn, so that none comes twice running.
pub type Household { turns: Map<Topic, Int> }
  claim every topic, turn in @turns { 0 <= turn < lines_on(topic).size }

pub Household is Bytes

pub fn Household.new() -> Household { Household { turns: Map() } }

pub fn Household.remark(edit self, topic: Topic) -> Text {
  lines = lines_on(topic)
  edit turn = @turns.get_or_insert(topic, 0)
  line = lines[turn]
  turn = (turn + 1) % lines.size
  line
}

test "remarks fit the screen, and come round in turn" {
  topic = each(Topic.all)
  var household = Household()
  for line in lines_on(topic) + lines_on(topic) {
    expect household.remark(topic) == line and line.char_count() <= 80
  }
}

// What the host asks off the air, and how people answer. There's no `call` if it was the host who
// rang.
import ../station/call { Answer, Call, Question }
import ../town/facts { Fact }
import ../town/looking_in { Finding }
import ../town/roster { HouseholdId }
import ./dialogue { one_of }
import ./names { first_name, full_name }
import ./scripts { headline, street_address, subject_name }

pub fn wording(call: read Call?, question: Question) -> Text {
  if question is :look(subject) { return "Can you see {subject_name(subject)}?" }
  if question is :look_in(elder) { return "Would you look in on {full_name(elder)}?" }
  match call?.kind {
    some(:offer | :thanks) => "How many beds are there, really?"
    some(:worried | :freezing) => "What's the address?"
    some(:stuck) => "Where are you, exactly?"
    else => "Did you see that yourself?"
  }
}

pub fn reply(call: read Call?, answer: Answer) -> Text {
  match answer {
    :pressed(fact) => reply_when_pressed(call else panic("only a caller has a story"), fact)
    :looked(fact) => "Hold on, I'll get my coat… {headline(fact)}."
    :looked_in(elder, finding) => "I'll go and knock… {account_of_visit(elder, finding)}"
  }
}

fn account_of_visit(elder: HouseholdId, finding: Finding) -> Text {
  name = first_name(elder)
  match finding {
    :warm => "{name} is warm and well, and wonders what the fuss is about."
    :fetched => "That house was like an icebox, so I've brought {name} back here to the warm."
    :left_cold => "{name} is at home and half frozen, and I've no warm place to offer. Somebody should go to {street_address(elder)}."
    :not_at_home => "{name} isn't at home."
  }
}

fn reply_when_pressed(call: Call, answer: Fact) -> Text {
  match call.kind {
    :rumor => one_of(call, [
      "Well, not with my own eyes. My brother-in-law had it from a fellow on the CB.",
      "Not as such. But everybody's saying it.",
      "I heard it on the scanner. Most of it. There was a lot of static.",
    ])
    :waiting | :fled => "See it? No. It came from your station!"
    :offer | :thanks | :worried | :freezing | :stuck => particulars(answer)
    else => one_of(call, ["With my own two eyes.", "I did. I was as close as I am to this phone."])
  }
}

fn particulars(answer: Fact) -> Text {
  match answer {
    :room(_, :beds(count)) if count <= 8 =>
      "Oh. Well, if someone takes the floor… {count}. I'd better say {count}."
    :room(_, :beds(count)) => "Let me count… There's room for {count}. I'll say so."
    :welfare(id, :needs_visit(_)) =>
      "Of course, how silly. It's {street_address(id)}. I'll give that out."
    else => "Let me look… {headline(answer)}."
  }
}

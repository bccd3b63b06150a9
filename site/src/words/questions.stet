// What the host asks off the air, and how people answer.
import ../station/call { Answer, Call, Question }
import ../station/conversation { Account, Errand }
import ../town/facts { Fact }
import ../town/looking_in { Finding }
import ../town/roster { HouseholdId }
import ./dialogue { one_of }
import ./names { first_name, full_name }
import ./scripts { headline, street_address, subject_name }

// A question that has been asked, and its answer.
pub data Exchange { question: Text, reply: Text }

pub fn errand_wording(errand: Errand) -> Text {
  match errand {
    :look(subject) => "Can you see {subject_name(subject)}?"
    :look_in(elder) => "Would you look in on {full_name(elder)}?"
  }
}

pub fn errand_exchange(account: Account) -> Exchange {
  reply = match account {
    :looked(fact) => "Hold on, I'll get my coat… {headline(fact)}."
    :looked_in(elder, finding) => "I'll go and knock… {account_of_visit(elder, finding)}"
  }

  Exchange { question: errand_wording(account.errand()), reply }
}

pub fn wording(call: Call, question: Question) -> Text {
  if question is :errand(errand) { return errand_wording(errand) }
  match call.kind {
    :offer | :thanks => "How many beds are there, really?"
    :worried | :freezing => "What's the address?"
    :stuck => "Where are you, exactly?"
    else => "Did you see that yourself?"
  }
}

pub fn exchange(call: Call, answer: Answer) -> Exchange {
  match answer {
    :pressed(fact) => Exchange {
      question: wording(call, :press),
      reply: reply_when_pressed(call, fact),
    }
    :errand(account) => errand_exchange(account)
  }
}

fn account_of_visit(elder: HouseholdId, finding: Finding) -> Text {
  name = first_name(elder)
  match finding {
    :warm => "{name} is warm and well, and wonders what the fuss is about."
    :fetched => "That house was like an icebox, so I've brought {name} back here to the warm."
    :left_cold => "{name} is at home and half frozen, and I've no warm place to offer. Somebody should go to {street_address(elder)}."
    :not_at_home => "{name} isn't at home."
  }
}

fn reply_when_pressed(call: Call, answer: Fact) -> Text {
  match call.kind {
    :rumor => one_of(call, [
      "Well, not with my own eyes. My brother-in-law had it from a fellow on the CB.",
      "Not as such. But everybody's saying it.",
      "I heard it on the scanner. Most of it. There was a lot of static.",
    ])
    :waiting | :fled => "See it? No. It came from your station!"
    :offer | :thanks | :worried | :freezing | :stuck => particulars(answer)
    else => one_of(call, ["With my own two eyes.", "I did. I was as close as I am to this phone."])
  }
}

fn particulars(answer: Fact) -> Text {
  match answer {
    :room(_, :beds(count)) if count <= 8 =>
      "Oh. Well, if someone takes the floor… {count}. I'd better say {count}."
    :room(_, :beds(count)) => "Let me count… There's room for {count}. I'll say so."
    :welfare(id, :needs_visit(_)) =>
      "Of course, how silly. It's {street_address(id)}. I'll give that out."
    else => "Let me look… {headline(answer)}."
  }
}

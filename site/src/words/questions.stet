// What the host asks off the air, and how callers answer.
import ../station/call { Call, Question }
import ../town/facts { Fact }
import ./dialogue { one_of }
import ./scripts { headline, street_address, subject_name }

pub fn wording(call: Call, question: Question) -> Text {
  if question is :look(subject) { return "Can you see {subject_name(subject)}?" }
  match call.kind {
    :offer | :thanks => "How many beds are there, really?"
    :worried | :freezing => "What's the address?"
    :stuck => "Where are you, exactly?"
    else => "Did you see that yourself?"
  }
}

pub fn reply(call: Call, question: Question, answer: Fact) -> Text {
  if question is :look(_) { return "Hold on, I'll get my coat… {headline(answer)}." }
  match call.kind {
    :rumor => one_of(call, [
      "Well, not with my own eyes. My brother-in-law had it from a fellow on the CB.",
      "Not as such. But everybody's saying it.",
      "I heard it on the scanner. Most of it. There was a lot of static.",
    ])
    :waiting | :fled => "See it? No. It came from your station!"
    :offer | :thanks | :worried | :freezing | :stuck => particulars(answer)
    else => one_of(call, ["With my own two eyes.", "I did. I was as close as I am to this phone."])
  }
}

fn particulars(answer: Fact) -> Text {
  match answer {
    :room(_, :beds(count)) if count <= 8 =>
      "Oh. Well, if someone takes the floor… {count}. I'd better say {count}."
    :room(_, :beds(count)) => "Let me count… There's room for {count}. I'll say so."
    :welfare(id, :needs_visit(_)) =>
      "Of course, how silly. It's {street_address(id)}. I'll give that out."
    else => "Let me look… {headline(answer)}."
  }
}

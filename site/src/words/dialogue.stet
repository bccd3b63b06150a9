// What callers say when the host picks up.
import ../station/call { Call }
import ../station/conversation { Conversation }
import ../town/facts { Fact }
import ./names { capitalized, first_name, full_name, people }
import ./scripts { headline, statement, subject_name }

pub fn opening(call: Call) -> Text {
  subject = subject_name(call.says.subject())
  one_of(call, match call.kind {
    :offer => offers(call, subject)
    :rumor | :witness => tidings(call.says, subject)
    :objection => [
      "I heard what went out about {subject}. Well, I live right by it, and {statement(call.says)}.",
      "I don't like to complain, but what you said about {subject} is wrong. {headline(call.says)}.",
    ]
    :worried => [
      "I'm trying to reach {subject}. We're family. Eighty-six years old, no radio, and the phone just rings. If I don't hear soon I'm driving over.",
      "Has anybody seen {subject}? All alone in that house, and I'm the only relative left. I've got my boots on. Tell me I don't have to go.",
      "It's about {subject}, who as good as raised me. We talk every night, and tonight there's no answer. Could you ask, before I get the car out?",
    ]
    :freezing => [
      "It's {subject}. There's {call.party_size} of us under every blanket we own, and I can see my breath in the kitchen. Is there anywhere we can get to?",
      "The dog's water has frozen. Indoors. There's {call.party_size} of us, and we don't know where to go. Could somebody look in on {subject}?",
      "We've been hours without heat, all {call.party_size} of us. You know {subject} don't ask for help. Well, we're asking.",
    ]
    :stuck => [
      "It's {subject}, and we're off the road! There were wires down, and I touched the brake. Nobody's hurt, but there's {call.party_size} of us and the engine's quit.",
      "This is {subject}, on the car phone. We slid into the ditch, slow as you like, {call.party_size} of us. Does anybody out there have a tractor?",
    ]
    :swamped => [
      "Please, tell them to stop coming! We've had {people(call.crowd)} at the door of {subject}, and I'm sending families back out on the ice.",
      "{people(call.crowd)} have come to {subject}. I counted. I'm turning children away, and I can't bear it. Say we're full.",
    ]
    :turned_back => [
      "We got halfway along {subject} and met a power pole lying across it. Don't let anyone else try.",
      "We tried {subject}. There's a whole maple down, with live wires in it. We were lucky to get back.",
    ]
    :turned_away => refusals(call.says, subject)
    :heat_failed => [
      "The generator at {subject} has just died, and it won't be starting again. Anyone who's here needs somewhere else to go.",
    ]
    :thanks => thanks(call.says, subject)
    :took_in => [
      "I heard the appeal and went over with a flashlight. Tell everyone we've got {subject} by our stove, eating toast.",
      "You can stop worrying about {subject}. I fetched the sled, and now we're all here losing at cribbage.",
    ]
    :towed => [
      "Got a chain on {subject} and hauled them out. That's a 1961 Farmall, if anyone's wondering.",
      "Heard about {subject}, so I took the tractor down. They're out of the ditch. No charge.",
    ]
    :searched => [
      "We drove all that way over the ice for {subject}, and found a note on the door. Gone somewhere warm! I wish someone had said.",
    ]
    :waiting => [
      "The word is that the power's coming back, so we're sitting tight. It's awfully cold, though. It won't be long now, will it?",
      "We'd have left by now, only the radio said the power would be back. So tell folks to hang on, like us.",
    ]
    :fled => [
      "We heard about the dam and got out with what we could carry. Anyone still by the river, go now!",
    ]
  })
}

// Someone whom the host has rung gives nothing away until they're asked.
pub fn greeting(call: Conversation) -> Text {
  if call.house() != call.speaker {
    return "Hello? No, this is {full_name(call.speaker)}. We're only visiting. What do you need?"
  }

  "Hello? Yes, this is {first_name(call.speaker)}. The radio station! What can I do for you?"
}

// The same call always gets the same words.
pub fn one_of(call: Call, choices: List<Text>) -> Text {
  choices[(call.caller + call.caller / 6 + call.at / 5) % choices.size]
}

fn offers(call: Call, place: Str) -> List<Text> {
  if call.says is :room(shelter, _) and shelter.is_hall {
    return [
      "We've got the generator going at {place}, and the big urn's on. There's lots of room. Send everybody.",
      "I've unlocked {place}, and it's warming up nicely. Cots, blankets, room for all comers.",
    ]
  }

  [
    "We've a good stove going here at {place}, and more chili than sense. Plenty of room! Nobody should be cold tonight.",
    "Tell them the door's open at {place}. It's warm, and we'll fit everybody in somehow. We always do.",
    "It seems a sin to be this snug at {place} with folks freezing. Send them over, as many as you like.",
  ]
}

// A rumor and an eyewitness sound just the same, until the host asks.
fn tidings(fact: Fact, subject: Str) -> List<Text> {
  match fact {
    :road(_, false) => [
      "You need to warn people off {subject}. There's lines down right across it, spitting blue sparks.",
      "{capitalized(subject)} is blocked. A pine came down and took two poles with it. Nobody's getting through.",
    ]
    :road(_, true) => [
      "Good news for once! The county's cleared {subject}. You can drive right through.",
    ]
    :room(_, _) => [
      "They've opened up {subject}! Heat, hot soup, cots for everybody. That's where people should go.",
    ]
    :flood(_) => [
      "The ice is piling up on the dam, and it's cracking. Millside and the Flats have got to get out!",
    ]
    :power(_) => [
      "Tell everybody to stay put. The crews are nearly done, and the power will be back within the hour.",
    ]
    :welfare(_, _) => ["{headline(fact)}."]
  }
}

fn refusals(fact: Fact, place: Str) -> List<Text> {
  if fact is :room(_, :unheated) {
    return [
      "We turned out for {place}, and it's black as a boot. No heat, no soup, nothing. Who said it was open?",
    ]
  }

  [
    "We got to {place} and they couldn't fit us in. They were very nice about it. That almost made it worse.",
    "Don't send anyone else to {place}. We stood on the step with our pillows, and there was no room.",
  ]
}

fn thanks(fact: Fact, place: Str) -> List<Text> {
  if fact is :room(_, :full) {
    return [
      "We made it to {place}, thanks to you. It's packed to the walls now, but I can feel my feet.",
    ]
  }

  [
    "We made it to {place}, thanks to your station. Somebody's brought a fiddle. Everyone should come!",
    "Just calling to say bless you. We're at {place}, thawing out. Tell them all to come on over!",
  ]
}

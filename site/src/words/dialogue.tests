import ../audits/hosts { Host, host_show }
import ../station/call { Kind }
import ../town/cast { patels }
import ./questions { exchange }

fn call_of(kind: Kind, says: Fact) -> Call {
  Call { kind, caller: patels, place: :indoors(patels), at: 0, says, party_size: 4 }
}

test "only a question tells a rumor from an eyewitness" {
  fact = Fact.road(:causeway, false)
  (rumor, witness) = (call_of(:rumor, fact), call_of(:witness, fact))
  expect opening(rumor) == opening(witness)
  expect exchange(rumor, :pressed(fact)).reply.starts_with("Well, not with my own eyes.")
  expect exchange(witness, :pressed(fact)).reply == "With my own two eyes."
}

test "a swamped keeper says how many came" {
  expect opening(Call { ..call_of(:swamped, :room(:cottage, :full)), crowd: 31 })
    .contains("31 people")
}

test "every caller names the road, the shelter or the people that they're ringing about" {
  for segment in host_show(each(1..=3), each(Host.careless, Host.erratic)).night.log {
    :caller(call) = segment.voice else continue
    if call.says is :power(_) { continue }
    expect opening(call).lower_ascii().contains(subject_name(call.says.subject()).lower_ascii())
  }
}

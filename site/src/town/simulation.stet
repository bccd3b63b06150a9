// What the town does in each five minutes.
import ./clock { dawn, tick }
import ./helping
import ./household { Snapshot }
import ./roster { HouseholdId, every_household, is_elder, keeper_of }
import ./storm { Storm }
import ./town { Town }
import ./travel

pub fn nightfall(take storm: Storm) -> Town {
  var town = Town(storm)
  for id in every_household { take_stock(edit town, id) }
  town
}

// Time stops at dawn.
pub fn pass_time(edit town: Town, minutes: Int) {
  claim never uses Town.air

  until = min(town.now + minutes, dawn)
  while town.now < until {
    town.now += tick
    helping.send_worried_relatives(edit town)
    for id in every_household { act(edit town, id) }
    for id in every_household { take_stock(edit town, id) }
  }
}

fn act(edit town: Town, id: HouseholdId) {
  if town.storm.happens(:chat, id, town.now) { chat(edit town, id) }
  look_around(edit town, id)
  helping.answer_appeals(edit town, id)
  travel.move(edit town, id)
}

// Those inside a shelter know how it stands, and anyone who's stranded nearby goes to look. Its
// neighbors only now and then notice its windows.
fn look_around(edit town: Town, id: HouseholdId) {
  shelter = town.place(id).area()?.shelter() else return
  is_inside = town.place(id) == :indoors(keeper_of(shelter))
  is_stranded = town.place(id) is :outside(_) and town.households[id].goal is none
  notices = not is_elder(id) and town.storm.happens(:notice_shelter, id, town.now)
  if is_inside or is_stranded or notices { town.see(id, :room(shelter, town.space_at(shelter))) }
}

// Old people who live alone are left out of the gossip, unless someone thinks to knock.
fn chat(edit town: Town, id: HouseholdId) {
  neighbor = town.storm.pick(town.neighbors(id), id, town.now) else return
  if [id, neighbor].any(talker => is_elder(talker) or not town.is_awake(talker)) { return }
  town.tell(id, neighbor)
  town.tell(neighbor, id)
}

fn take_stock(edit town: Town, id: HouseholdId) {
  (place, is_warm) = (town.place(id), town.is_warm(id))
  if not is_warm and town.households[id].chill == 0 and place is :indoors(address) {
    town.note(id, :lost_heat(address))
  }

  edit household = town.households[id]
  household.chill = if is_warm { 0 } else { household.chill + tick }
  household.trail.push(Snapshot { place, is_warm })
}

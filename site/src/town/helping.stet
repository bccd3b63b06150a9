// What people do about each other: knocking on doors, towing cars and going to look for relatives.
import ./beliefs { Beliefs }
import ./facts { Welfare }
import ./geography { Road }
import ./place { Place }
import ./roster { HouseholdId, home_area, is_elder }
import ./routes { quickest_route }
import ./storm { Chance, Worry, minutes_before_going_to_look }
import ./town { Town }
import ./travel

// Help brings a family from their own house to the helper's, or puts their car back on its road.
spec fn is_helped(id: HouseholdId, helper: HouseholdId, before: Place, after: Place) -> Bool {
  match before {
    :indoors(address) =>
      address == id and home_area(id) == home_area(helper) and after == :indoors(helper)
    :ditch(leg) => after is :driving(onward, _) and onward.road == leg.road
    else => false
  }
}

spec fn is_only_help(helper: HouseholdId, before: Town, after: Town) -> Bool {
  every id: HouseholdId {
    after.households[id].goal == before.households[id].goal
      and (after.place(id) == before.place(id)
        or is_helped(id, helper, before.place(id), after.place(id))
        or (before.companions[id] is some(other)
          and is_helped(other, helper, before.place(id), after.place(id))))
  }
}

spec fn sends_tractor(heard: Beliefs, id: HouseholdId, road: Road) -> Bool {
  heard.newest_word_is(:welfare(id, :in_ditch(road)))
    or heard.newest_word_is(:welfare(id, :in_ditch(none)))
}

// A handy household acts on each appeal that it has heard, if it's near enough to help.
pub fn answer_appeals(edit town: Town, helper: HouseholdId) {
  spec heard = (old town).beliefs(helper)

  // Nobody knocks or tows unless the newest word that they have is an appeal.
  claim before knock(_, caller, id) {
    caller == helper and any has_address: Bool {
      heard.newest_word_is(:welfare(id, :needs_visit(has_address)))
    }
  }

  claim before tow(_, driver, id, named) {
    driver == helper and heard.newest_word_is(:welfare(id, :in_ditch(named)))
  }

  // A car leaves its ditch only if an appeal for someone in it names that road, or names none.
  claim every id: HouseholdId {
    if (old town).place(id) is :ditch(leg) and town.place(id) != :ditch(leg) {
      leg.road.touches(home_area(helper))
        and (sends_tractor(heard, id, leg.road)
          or (town.companions[id] is some(other) and sends_tractor(heard, other, leg.road)))
    }
  }

  claim is_only_help(helper, old town, town)

  // Whoever is taken in has left the cold behind them, even if they go out again in this minute.
  claim every id: HouseholdId {
    if town.place(id) != (old town).place(id) and town.place(id) is :indoors(_) {
      town.households[id].chill == 0
    }
  }

  if not town.storm.traits[helper].is_handy or town.place(helper) != :indoors(helper) { return }
  beliefs = town.beliefs(helper)
  for report in beliefs.reports {
    invariant town.place(helper) == :indoors(helper)

    :welfare(id, welfare) = report.fact else continue
    chance = chance_of_finding(welfare) else continue
    if beliefs.latest(:welfare(id)) != report or not town.storm.happens(chance, helper, town.now) {
      continue
    }

    if welfare is :in_ditch(named) {
      tow(edit town, helper, id, named)
    } else {
      knock(edit town, helper, id)
    }
  }
}

fn chance_of_finding(welfare: Welfare) -> Chance? {
  match welfare {
    :safe => none
    :needs_visit(has_address) => if has_address { :find_door } else { :find_door_by_name }
    :in_ditch(road) => if road is none { :find_car_by_searching } else { :find_car }
  }
}

fn knock(edit town: Town, helper: HouseholdId, id: HouseholdId) {
  proved require town.place(helper) == :indoors(helper)

  if id == helper or home_area(id) != home_area(helper) or town.place(id) != :indoors(id) { return }
  town.tell(helper, id)
  town.see(helper, :welfare(id, :safe))
  has_room = town.has_room_by_stove(helper, town.party_size(id))
  if has_room and (is_elder(id) or not town.is_warm(id)) {
    town.take_in_during_tick(id, helper)
    town.note_together(id, :taken_in(helper))
    town.note(helper, :took_in(id))
  } else {
    town.note(id, :visited(helper))
  }
}

// If the appeal named a road, that's the only one that they look along.
fn tow(edit town: Town, helper: HouseholdId, id: HouseholdId, named: Road?) {
  proved require town.place(helper) == :indoors(helper)

  :ditch(leg) = town.place(id) else return
  if not leg.road.touches(home_area(helper)) or (named is not none and named != leg.road) { return }
  travel.turn_around(edit town, id, leg)
  town.see(helper, :welfare(id, :safe))
  town.note_together(id, :pulled_out(leg.road, helper))
  town.note(helper, :towed(id))
}

spec fn is_time_to_look(town: Town, id: HouseholdId, worry: Worry) -> Bool {
  worry.relative == id
    and town.now == worry.at + 120
    and town.place(id) is :indoors(_)
    and not town.beliefs(id).newest_word_is(:welfare(worry.elder, :safe))
}

spec fn believes_in_a_way(town: Town, id: HouseholdId, elder: HouseholdId) -> Bool {
  town.place(id).area() is some(area)
    and quickest_route(area, home_area(elder), town.beliefs(id).closed_roads()) is not none
}

// A relative who has had no good news goes to see for themselves, even from a warm bed, unless they
// believe that every way is closed. They only think of it once.
pub fn consider_going_to_look(edit town: Town, id: HouseholdId) {
  spec before = old town

  claim if before.storm.worries.any(worry => is_time_to_look(before, id, worry)) {
    any worry in before.storm.worries {
      is_time_to_look(before, id, worry)
        and if believes_in_a_way(before, id, worry.elder) {
          town.place(id) is :outside(_) and town.households[id].goal == :relative(worry.elder)
        } else {
          town.place(id) == before.place(id)
            and town.households[id].goal == before.households[id].goal
        }
    }
  } else {
    identical(town, before)
  }

  claim travel.changes_only_party_of(id, before, town)
  claim travel.remembers_beds_given_up(id, before, town)

  :indoors(address) = town.place(id) else return
  elder = town.storm.worries.first_where(
    worry => worry.relative == id
      and town.now == worry.at + minutes_before_going_to_look
      and not town.beliefs(id).holds(:welfare(worry.elder, :safe))
  )?.elder else return

  if quickest_route(home_area(address), home_area(elder), town.beliefs(id).closed_roads()) is none {
    town.note(id, :had_no_way_to(elder))
  } else {
    travel.set_out(edit town, id, home_area(address), :relative(elder))
  }
}

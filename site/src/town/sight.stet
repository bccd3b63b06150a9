// What can be seen from a window, and what someone who looked would see.
import ./beliefs { Report }
import ./facts { Fact, Subject }
import ./geography { Area }
import ./roster { HouseholdId, home_area }
import ./town { Town }

// The dam is at Millside, and the power company's yard is at Depot Square.
pub fn in_view_of(area: Area) -> List<Subject> {
  claim every subject in result {
    match subject {
      :road(road) => road.touches(area)
      :room(shelter) => shelter.area == area
      :flood => area == :millside
      :power => area == :depot
      :welfare(_) => false
    }
  }

  var subjects = [Subject.room(area.shelter())] + area.roads().map(road => Subject.road(road))
  if area == :millside { subjects.push(:flood) }
  if area == :depot { subjects.push(:power) }
  subjects
}

// The dam always holds, and the power never comes back before dawn.
pub fn truth(town: Town, subject: Subject) -> Fact {
  match subject {
    :road(road) => :road(road, town.storm.is_open(road, town.now))
    :room(shelter) => :room(shelter, town.space_at(shelter))
    :flood => :flood(false)
    :power => :power(false)
    :welfare(id) if town.place(id) is :ditch(leg) => :welfare(id, :in_ditch(leg.road))
    :welfare(id) => :welfare(id, if town.is_warm(id) { :safe } else { :needs_visit(true) })
  }
}

// Someone who's indoors goes out to look, and remembers what they saw.
pub fn look(edit town: Town, id: HouseholdId, subject: Subject) -> Fact {
  require town.place(id) is :indoors(address) and in_view_of(home_area(address)).has(subject)
  claim result.subject() == subject and town.seen[id].has(Report { fact: result, at: town.now })

  fact = truth(town, subject)
  town.see(id, fact)
  fact
}

expect in_view_of(:flats) == [:room(:cottage), :road(:causeway), :road(:river_road)]

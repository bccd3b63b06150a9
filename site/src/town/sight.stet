// What can be seen from a window, and what someone who looked would see.
import ./facts { Fact, Subject }
import ./geography { Area }
import ./town { Town }

// The dam is at Millside, and the power company's yard is at Depot Square.
pub fn in_view_of(area: Area) -> List<Subject> {
  var subjects = [Subject.room(area.shelter())] + area.roads().map(road => Subject.road(road))
  if area == :millside { subjects.push(:flood) }
  if area == :depot { subjects.push(:power) }
  subjects
}

// The dam always holds, and the power never comes back before dawn.
pub fn truth(town: Town, subject: Subject) -> Fact {
  match subject {
    :road(road) => :road(road, town.storm.is_open(road, town.now))
    :room(shelter) => :room(shelter, town.space_at(shelter))
    :flood => :flood(false)
    :power => :power(false)
    :welfare(id) if town.place(id) is :ditch(leg) => :welfare(id, :in_ditch(leg.road))
    :welfare(id) => :welfare(id, if town.is_warm(id) { :safe } else { :needs_visit(true) })
  }
}

expect in_view_of(:flats) == [:room(:cottage), :road(:causeway), :road(:river_road)]

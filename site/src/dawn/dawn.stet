// Six in the morning, when the host finally sees what happened.
import extra/zoomable { Zoomable }
import widgets/tabs
import ../game
import ../town/outcome { silent_night }
import ./broadcast_list { BroadcastList }
import ./focus { Lens }
import ./household_story { HouseholdStory }
import ./playback
import ./roll { RollCall }
import ./summary { Summary }
import ./timeline { Timeline }
import ./town_map { TownMap }

pub view Dawn() {
  live town = game.night.town
  live silent = silent_night(@town.storm)

  task start_at_sunrise {
    playback.reset()
    focus.reset(@town)
  }

  <main class="dawn light">
    <Summary town={@town} silent={@silent}/>
    <section class="panel replay" aria-label="A map of the night">
      <Timeline town={@town} silent={@silent}/>
      <Zoomable label="Tamarack Falls" most={4.0}><TownMap town={@town}/></Zoomable>
    </section>
    <aside class="panel" id="stories">
      <tabs.Tabs
        id="lens"
        aria-label="Follow"
        items={Lens.all}
        selected={focus.lens}
        on.select={focus.look_through(value)}
      >
        view label(lens) { {lens.label} }
      </tabs.Tabs>
      <tabs.Panel id="lens" class="lens">
        match focus.lens {
          :households => <HouseholdStory town={@town}/>
          :broadcasts => <BroadcastList town={@town}/>
        }
      </tabs.Panel>
    </aside>
    <RollCall town={@town}/>
  </main>
}

# The Ice Storm Call-In

It's ten at night, the power lines are falling, and you host the only radio station that's left in Tamarack Falls. Six phone lines are blinking. The town's 145 people act on whatever you air, and you can't see them until dawn.

It's a web page of HTML and SVG, written in Stet. Stet's pages are experimental, and this one has only been tried in Chromium.

    stet run --watch    # serves it at http://127.0.0.1:8080, and needs Node 22.15 or later
    stet prove --thorough
    stet test --thorough --scripts

## How to play

Pick up a line. The clock moves only when you do, and callers hold for up to an hour.

| Move | Minutes | Key |
|-|-|-|
| Pick up a line | 0 | 1 to 6 |
| Put the caller on air | 15 | A |
| Question their story in private | 5 | Q |
| Ask them to look at something nearby, which goes on your notepad | 5 | |
| Read out a note, or a correction from the on-air log | 5 | A, once it's on your desk |
| Hang up | 0 | H |
| Play a record | 15 | R |

"Plenty of room" can draw thirty people to six beds, where a number draws only those nearby. A rumor sounds just like an eyewitness until you ask. Later calls tell you some of what you've done.

Dawn compares your night with the same storm and a silent station. You can replay it on a map, follow any household, watch each broadcast spread, and look anyone up in the roll call. The night is saved in your browser, and your tabs share it.

## The rules that it keeps

**A household learns of a broadcast only if it was listening then, or a neighbor passes it on.**
- Proved: airing something reaches exactly the households that are listening, and never one without a working radio. Anyone else who knows of it was told by someone who knew earlier and was in the same neighborhood. A household's beliefs hold only broadcasts that reached it, and its record of what it saw.
- Only tested: who counts as listening, what people get to see, and that a private question stays off the air.

**People choose shelter from what they believe about roads and space.**
- Proved: nobody chooses a shelter that they believe is too small for them, or a route with a road that they believe is closed, whether they're setting out or thinking again at a junction. Routes join up. People go by the newest word that they have. Someone who's looking for shelter, and believes in a safe one in their own neighborhood, does choose somewhere.
- Only tested: that the simulation hands each household its own beliefs and follows its choice, when people decide to leave, which of several shelters wins, and that routes are the quickest.

**Every resident is accounted for exactly once at dawn.**
- Proved: the roll call lists each resident exactly once, at their household's place, and lists nobody else. Its five totals add up to the whole roll.
- Only tested: the record of the night that it's given, and that the table, the totals and the map show that roll.

It's also only tested that no shelter is ever overfull, and that careful hosting does better than careless hosting over ten storms. No test listens to the sound.

## What the brief left open

- Neighbors are whoever is in the same neighborhood at the time, so travelers carry news with them.
- A household stays together, and is turned away unless there's a bed for each of them.
- After two setbacks, a household won't pick another shelter that it has to drive to.
- Old people who live alone have no radio or car, and hear nothing unless someone knocks.
- A car stays in a ditch until a neighbor with a tractor hears of it.
- A correction says the opposite of what you last aired on that subject, even if you were right the first time.
- Nobody dies. A night is judged by the hours that people spend cold.

## The code

| In site/src | What it has |
|-|-|
| town/ | The town and its rules. Start with broadcast.stet, choice.stet and census.stet |
| station/ | Callers, the switchboard and the host's moves. hosts.tests audits whole nights |
| words/ | What everyone says |
| game.stet | The night that's being played, and saving it |
| booth/, dawn/, map/ | The views |

It uses Stet's look, icons, data table, zoomable, tabs, dialog and shortcuts. Toasts were left out because the desk already shows what each move did, and tooltips because every control has its own words, and the map has to work by touch. The household picker is the browser's own select and not a combobox, since the roll call already searches by name.

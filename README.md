# The Ice Storm Call-In

It's ten at night, the power lines are falling, and you host the only radio station that's left in Tamarack Falls. Six phone lines are blinking. The town's 145 people act on whatever you air, and you can't see them until dawn.

It's a web page of HTML and SVG, written in Stet. Stet's pages are experimental, and this one has only been tried in Chromium.

    stet run --watch    # serves it at http://127.0.0.1:8080, and needs Node 22.15 or later
    stet prove --thorough
    stet test --thorough --scripts

## How to play

Pick up a line. The clock moves only when you do, and callers hold for up to an hour.

| Move | Minutes | Key |
|-|-|-|
| Pick up a line | 0 | 1 to 6 |
| Put the caller on air | 15 | A |
| Question their story in private | 5 | Q |
| Ask them to look at something nearby, which goes on your notepad | 5 | |
| Ask them to look in on the old person of the neighborhood | 5 | |
| Open the phone book | 0 | B |
| Ring a house, whether or not anyone answers | 10 | Type a name, and Enter |
| Read out a note, or a correction from the on-air log | 5 | A, once it's on your desk |
| Repeat an entry of the on-air log | 5 | A, once it's on your desk |
| Hang up | 0 | H |
| Play a record | 15 | R |

"Plenty of room" can draw thirty people to six beds, where a number draws only those nearby. A rumor sounds just like an eyewitness until you ask. Later calls tell you some of what you've done.

Dawn compares your night with the same storm and a silent station. You can replay it on a map, follow any household, watch each broadcast spread, and look anyone up in the roll call.

A keeper's story tells of each party that was let in, fetched in or turned away while the keeper was at home, even if the shelter had no heat. Only a household with nothing to tell "had a quiet night".

The night is saved in your browser, even in the middle of a call, and your tabs share it. A move in a tab that has fallen behind only catches it up. If the game's rules change, a saved night keeps its clock and its on-air log, though its callers, its notepad, its phone book and its outcome may differ.

## Saying it again

Any entry of the on-air log that isn't struck out can be repeated, as often as you like, whether it was a caller, a note or a correction. "Repeat…" puts the script on your desk, which takes no time and doesn't end a call. Reading it is a move like any other.

- **It's the same broadcast, and no newer.** Whoever is listening and had missed it learns it then, and can pass it on. It counts as word from its first airing, so it never outweighs what they've seen since. That's also the time that the script gives, that dawn judges "untrue" by, and that the wait before anyone objects runs from.
- **Nothing changes for a household that knew it already,** even if it had it only from a neighbor.
- **The log gets no second entry.** The first keeps its place and adds the time of the latest repeat, which stays if it's later struck out.
- **Dawn lists it once,** with the time of each repeat. Its figures, its map and the stories take each household once, by how and when they first learned it. So someone who first heard a repeat was "listening", and someone who'd been told before that was "told later".

## Ringing out

The phone book lists all 54 houses by neighborhood, and marks the shelters and the old people who live alone. Beside each is the time at which you last dialed it, and who answered. It shows nothing else of the night.

- **You ring on a line of your own,** while the six callers go on waiting. Ringing moves nobody, and teaches nobody anything.
- **If someone in that house is holding,** you pick up their line instead, or the lowest of several. That takes no time, and the book doesn't count it as a try.
- **Who answers** is settled when the ten minutes end. It's the family who live there, if they're in, and otherwise the visitors who come first in the book. An old person never answers, and no answer sounds the same whatever the reason. A sleeper gets up to answer, and still hears no radio or gossip.
- **They can look at anything nearby, or look in,** until they leave. They have no story, so they can't be put on air.
- **The call ends** when you hang up, pick up a line or make any move but a question to them. Opening the book, looking a script over and reloading the page aren't moves.
- **Nobody rings in from that house** while you're ringing it, or talking to it on your own line. A call on one of the six lines keeps nobody else from ringing.

## Looking in on the old people

Anyone on the phone who's indoors can be asked, once in a call, to look in on the old person of the neighborhood that they're in. It's settled as things stand when you ask.

| The old person is | What happens | Your note |
|-|-|-|
| Warm, at home or under the neighbor's roof | They stay where they are | They're all right |
| Cold at home, and the neighbor is by a stove or in a warm shelter, with a place free | They're fetched there, without any relatives who are visiting | They're all right |
| Cold at home otherwise | They stay where they are | An appeal, with the address |
| Anywhere else, even under the neighbor's roof if that's cold | The neighbor says only that they aren't at home, and nothing changes | None |

In the first three, the neighbor believes what the note says, and both stories tell of the visit at dawn. By the end of its five minutes, the old person has heard every broadcast that the neighbor knew, even one that the neighbor had only just been told. Nobody else hears of the visit until you read the note out, though a stove's owner who came back with an appeal acts on it like any other, and may knock again.

## How people act

- **Whoever is taken in or fetched is warm from that minute,** alone or as a party, and never sets out because of the cold that they've left. The dam, or worry for a relative, can still move them.
- **People have fled the dam** if they left a riverside building for fear of it, when neither the cold nor a relative would have sent them out then. Dawn counts them as setting out under the dam broadcast that was their newest word, and under any offer that told them where to go. Their story shows both, and says that they left because of the dam. Only they may ring to say so, wherever they live, once they're in a warm shelter and for as long as they fear it.
- **Relatives take the old person along,** if they leave that house while the old person is in it. From then until dawn they're one party, who need a bed or a place by a stove for each, and are admitted, turned away, ditched, towed and taken in together. The relatives choose from their own beliefs, and "home" is theirs. The old person is still a household, with their own knowledge, story and line in the roll call. Until they leave, a neighbor may fetch the old person, who may also walk to their own neighborhood's shelter.
- **A worried household stays awake** for the two hours from when its worry begins. It hears the radio and gossip as any waking household does, so a dead or switched-off radio tells it nothing. Other sleepers may get up to ring, and go back to bed.
- **A warned driver turns round** at once, if they haven't reached halfway and their newest word is that this road is closed, whether or not that's true. They drive back as far as they came, and think again at the junction. They can't skid, it isn't a setback, and they've seen nothing to believe or to ring in. Their story says why, and dawn's map marks the spot when you follow them. At or past halfway, they carry on.
- **People who leave a warm shelter remember its free beds** as they stand once they've gone, their own included. Newer word outweighs that as usual, and no bed is kept for them.
- **A stranded family drives to a bed.** If it's outdoors, with no shelter that it would otherwise choose and no way home that it believes open, it drives to a shelter that it believes safe and reachable, however far and whatever its setbacks. Among several, it chooses as usual. An old person alone doesn't drive.
- **A relative with no way to go stays put.** If they believe that every way is closed when the two hours are up, they keep any bed, and don't try later. Their story says so, once. What they're told in that same minute counts.
- **People who ring in a rumor don't act on it,** unless they hear it broadcast.
- **A correction is always the opposite** of what you last aired on that subject, even if you were right the first time. So correcting "can't take anyone" promises plenty of room.

## The rules that it keeps

Each rule says which parts of it are proved, and which are only tested. These gaps are common to all of them:
- The proofs take the state of the town as given. It's only tested which buildings are warm, which roads are open, how many beds are free, how long someone has been cold, and that no shelter or stove is overfull at any point in a night.
- The proofs are about one step at a time. It's only tested that every household gets its turn every five minutes, and that nothing moves people but the steps below. Audits check whole nights against a plain model: every departure, flight from the dam, junction, warning, choice of shelter, arrival at a keeper's door, call out, visit and repeat.
- The page's words and pictures are only tested. That includes dawn's stories, and which broadcast it says that people set out for.
- Saving and loading a night are only tested, apart from two proved steps: a saved call, note or correction airs the words that were saved with it, and a saved repeat is never aired as something new.
- The proofs don't rule out a panic. Indexes and ranges that the compiler can't prove are checked at run time.

**A household learns of a broadcast only if it was listening then, or a neighbor passes it on.**
- Proved: a broadcast reaches exactly the households that are listening. Anyone else who knows of it heard a repeat, or was told it, unchanged, by someone in the same neighborhood who knew earlier. Riding in someone's car is no exception.
- Proved: nobody listens while they're asleep or on foot, or while their radio is switched off. In a car, the driver's radio has to be on too. Indoors, they need a working radio of their own, or a warm shelter's. Sleep never keeps a worried household from listening in its two hours.
- Proved: a question puts nothing on the air. All that goes out is what you chose: a caller's own story as they last told it, a note, the opposite of an entry in the log, or a repeat.
- Proved: a household believes the broadcasts that reached it, what it last saw of each thing, and nothing else.
- Proved: what people see is true, and close by. They see the road that they're driving, and the shelter of the neighborhood that they're in. From indoors they can also look at that neighborhood's roads, at the dam or the power yard if it's there, and at whether a neighbor is cold at home. That a look is at something in view is checked on every call. The exception is "safe": someone who has been to a door or a car may believe it of people who are still cold.
- Proved: a worried relative who's indoors goes to look after two hours, unless their own newest word is that all's well, or no route is found round the roads that they believe closed. A neighbor knocks or tows only if their own newest word is an appeal.
- Only tested: that everyone else does count as listening, who talks to whom, when people look around, that callers remember what they report at first hand, and that a neighbor does answer an appeal. So is that a broadcast that someone missed has no effect on whether they ring the station. For that, whole nights are played again with broadcasts that nobody hears, and have to come out the same.

**People choose shelter from what they believe about roads and space.**
- Proved: whether a household leaves, where it heads and which road it takes depend only on its own state, its beliefs and the size of its party. They never depend on a broadcast that it missed, or on how a road or a room really is. An old person who's been taken along makes no choices.
- Proved: people set out only for a shelter that they believe safe. That means their newest word is that it has room for them all, and it isn't by the river while they fear the dam. Nobody turns onto a road if their newest word is that it's closed. Routes join up, and end at the goal.
- Proved: someone who's looking for shelter does choose somewhere, if they believe in a safe one in their own neighborhood. So does a family that's outdoors, if a route is found to any that it believes safe.
- Proved: a driver who's short of halfway, and whose newest word is that the road is closed, drives back, keeps out of the ditch, and chooses again at the junction.
- Proved: relatives who leave an old person's house while the old person is in it take them along, if neither is in a party already. From then on they're always in the same place. A party that asks at a warm shelter gets in exactly when there's a free bed for each of them.
- Proved: someone who sets out from a shelter has just seen its free beds as they stand without them.
- Proved: a household's traveling changes nobody outside its party, though a keeper who's at home notes that it came to the door. Talking and looking move nobody, and change nobody's goal. A neighbor who answers an appeal changes no goal either. They can only bring a party from its own house to theirs, or put its car back on its road.
- Only tested: which of several shelters wins, that a route is found whenever there is one and is the quickest, and that what someone sees outweighs a broadcast from the same minute. So is that a stranded family prefers home, that a stranded old person doesn't drive, that a warning is no setback and shows a driver nothing, and that a stove has a place for the whole party.

**Nobody leaves the warm because of the cold.**
- Proved: a household that's warm sets out for a shelter only if it's by the river and its newest word is that the dam is giving way. Whoever a neighbor takes in has their count of minutes in the cold put back to nothing at once, and so has an old person who's with them.
- Only tested: that the neighbor's house is warm.

**Dawn and the callers say that someone fled the dam only if they did, and dawn counts everyone who did.**
- Proved: a household that leaves a building for a shelter is put down as fleeing exactly when it wasn't yet too cold to stay, and it was then by the river and feared the dam. No call about fleeing is made for a household that hasn't been put down so.
- Only tested: that a relative's worry comes first, that nothing else puts anyone down as fleeing, and which broadcast gets the blame. So are dawn's count and the stories, and that people who fled do ring.

**A tractor goes only where an appeal that its owner knows of could have sent it.**
- Proved: a neighbor gets a car out of a ditch only if its road leaves their neighborhood, and their newest word of someone in it is an appeal that names that road, or names none.
- Only tested: that the tractor does come.

**Every resident is accounted for exactly once at dawn.**
- Proved: the roll call lists each resident exactly once, and nobody else. At dawn, each line says where their household really is, and whether it's really warm. Each of the five totals counts the people with that fate, and they add up to the whole roll.
- Only tested: that the table, the totals and the map show that roll, and that no dot hides another. So are the replay's earlier minutes, the hours of cold, and the silent night's figures.

**Ringing a house moves nobody and teaches nobody anything.**
- Proved: after the ringing, the town is just as ten quiet minutes would have left it, or five if dawn comes first, and the notepad is unchanged.
- Proved: whoever answers is in that house then, and isn't old. It's the family who live there if they're in, and otherwise the visitors with the lowest address. There's no answer only if there's nobody like that. They can't be pressed for a story.
- Proved: any move but a question to them ends the call. While a house counts as engaged, no new call comes from it.
- Only tested: that the book is printed in order of address and shows nothing else of the night, which house counts as engaged, and that a house that's holding is picked up and not rung. So is that picking up a line ends the call, and that a night with no ringing out or looking in plays as it did before those were added.

**The host learns only what the person on the phone can see, and a visit teaches an old person only broadcasts that their visitor knew.**
- Proved: anyone on the phone who has left takes no more questions.
- Proved: looking in finds an old person warm, cold or not at home exactly as the table above says. If they're not at home, it changes nothing. Otherwise they learn each broadcast that the neighbor had heard by then, and no other. Nobody else learns a broadcast, and only the neighbor sees anything. That the neighbor is indoors in the old person's neighborhood is checked on every call.
- Proved: looking in fetches someone who's cold at home exactly when the neighbor's stove or warm shelter has a place free, unless relatives have already taken them along. They're then warm, that stove or shelter isn't overfull, and nobody else has moved. Dawn's record still has everyone where they really are.
- Only tested: what callers ring about and say when they're questioned, which note each look or visit gives, and that you can ask for a visit only once in a call. So is that someone who's fetched by looking in stays, and that the exception for someone who's been taken along never comes up.

**A repeat never changes what was said, or makes it newer.**
- Proved: nothing that happens in the town changes a broadcast's words or its time. A repeat adds no broadcast, and all that the log gains is its time, on the chosen entry. No other move repeats anything.
- Proved: a repeat teaches that broadcast to exactly the households that are listening and had missed it. Everyone else keeps how and when they learned it.
- Proved: a repeat never outweighs what someone saw in a later minute than its first airing.
- Proved: an entry that's struck out can't be repeated. Working out which entries are struck out is only tested.
- Only tested: that each entry of the log stands for the right broadcast, and that any entry that isn't struck out can be repeated. That a night with no repeats plays as it did is tested on twenty recorded nights. Sixteen are from before repeats were added, and four were recorded again when other rules changed them.

It's also tested that careful hosting does better than careless hosting over ten storms. No test listens to the sound.

## What the brief left open

- Neighbors are whoever is in the same neighborhood at the time, so travelers carry news with them.
- A household or a party stays together, and is turned away unless there's a bed for each of them.
- After two setbacks, a household won't pick another shelter that it has to drive to, unless it's stranded.
- Old people who live alone have no radio or car, and at home they hear nothing unless someone knocks or looks in.
- An old person who's been taken along hears the car radio only while the relatives have it on, and is still left out of the gossip. They aren't counted among those who set out because of a broadcast, or who fled the dam, since the choice wasn't theirs.
- A car stays in a ditch until a neighbor with a tractor hears an appeal for it. One that names a road brings the tractor to that road only. One that names none has them search each road that leaves their neighborhood, which takes longer.
- Someone who missed a correction may still ring to object to what they heard.
- A caller who sees something, or is asked to look at it, believes their eyes from then on, until they have newer word.
- Nobody dies. A night is judged by the hours that people spend cold.

## Limits and known bugs

[REVIEWS.md](REVIEWS.md) has the steps to see each of these. It's a record of what was found at the time, and the other bugs in it have been fixed.

These are meant to stay:
- Relatives don't notice an old person who's in the same shelter, and may give up their beds to go and look for them.
- A neighbor who knocks and has no room counts the household as safe, stops acting on the appeal, and has nothing of the visit in their own story. Relatives who find an empty house count the old person as safe too.
- Dawn's "untrue" doesn't judge how many beds were free, or how someone was doing.
- "Try this storm again" and "Host another storm" erase the finished night without asking.
- A note goes out as "This just in" however old it is, and counts as word from when it's read.
- People pass on a broadcast even if they've seen that it's wrong.
- Relatives may stay until dawn in an old person's cold, empty house. They don't ring from there to say that they're cold, and no appeal can bring them a neighbor.

These are bugs:
- Within one minute, a story may be out of order, so that news comes before a choice that was made without it.
- Someone who was turned away from a shelter may ring to say that it has no room, though they've since got in.
- The phone book's search misses five shelters if they're typed with "the", as in "the school gym", and plurals such as "Hatches".

## The code

| In site/src | What it has |
|-|-|
| town/ | The town and its rules. Start with broadcast.stet, choice.stet and census.stet. conduct.stet says how a household ought to move, for the proofs |
| station/ | Callers, the switchboard, the host's own line and the host's moves |
| audits/ | Tests that play whole nights and audit them. Start with nights.tests |
| words/ | What everyone says |
| game.stet | The night that's being played, and saving it, which saving.tests covers |
| booth/, dawn/, map/ | The views |

It uses Stet's look, icons, data table, zoomable, tabs, dialog, combobox and shortcuts. The phone book is a combobox and not a data table, since it's a list to pick from, and its order settles who answers and so mustn't be sorted. Toasts were left out because the desk already shows what each move did, and tooltips because every control has its own words, and the map has to work by touch. The household picker is the browser's own select and not a combobox, since the roll call already searches by name.

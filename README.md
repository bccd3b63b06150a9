# The Ice Storm Call-In

This is a game about what a town does with the news that it's given. It's ten at night, the power lines are falling, and you host the only radio station that's left in Tamarack Falls. The town's 145 people act on whatever you air, and you can't see them until dawn. Nobody dies, and your night is judged by the hours that people spend cold.

To start it, run this in the project's folder, and open http://127.0.0.1:8080. It needs Node 22.15 or later.

    stet run --watch

The game is a web page of HTML and SVG, written in Stet. Stet's pages are experimental, and this one has only been tried in Chromium.

## Your first night

A new game opens on storm 1, with six phone lines blinking. A test in dawn.tests plays these steps.

1. Press **1** to pick up line 1. Armand Thibault is offering his farm, and the desk says that listeners would hear "The Thibault farm has plenty of room".
2. Press **A** to put him on air.
3. Click **Sign off**, and then **Play records until dawn**.

Dawn says "60 of 145 are warm at sunrise." and "The town would have been warmer with the radio off." People spent 554 hours in the cold, where silence would have left them 522. Click **Your broadcasts** to see why. The offer's row ends "81 set out", and the farm has only eight beds.

4. Click **Try this storm again**.
5. Press **1**, and then **Q** to ask "How many beds are there, really?" Listeners would now hear "The Thibault farm has room for 8".
6. Press **A**, and sign off as before.

This time 76 are warm, after 497 hours of cold, and the row ends "17 set out". "Plenty of room" draws people from all over town, and a number draws only those nearby. Dawn still says that "the station made little difference", so try again with the other callers. Later calls tell you some of what you've done.

## What's proved, and what's only tested

It's proved that a household learns of a broadcast only by listening or from a neighbor, that people choose shelter from what they believe, and that the roll call has every resident exactly once. The page's words and pictures, dawn's stories and most of saving are only tested. No test listens to the sound.

    stet prove --thorough
    stet test --thorough --scripts

The rules below are sorted into proved and only tested. Every proof has these limits:
- It takes the state of the town as given. It's only tested which buildings are warm, which roads are open, how many beds are free, how long someone has been cold, and that no shelter or stove is overfull at any point in a night.
- It's about one step at a time. It's only tested that every household gets its turn every five minutes, and that nothing else moves people. For that, audits check whole nights against a plain model.
- It doesn't rule out a panic. Indexes and ranges that the compiler can't prove are checked at run time.

## The rules

### Your moves

The clock moves only when you do, and callers hold for up to an hour. This table is only tested.

| Move | Minutes | Key |
|-|-|-|
| Pick up a line | 0 | 1 to 6 |
| Put the caller on air | 15 | A |
| Question their story in private | 5 | Q |
| Ask them to look at something nearby, which goes on your notepad | 5 | |
| Ask them to look in on the old person of the neighborhood | 5 | |
| Open the phone book | 0 | B |
| Ring a house, whether or not anyone answers | 10 | Type a name, and Enter |
| Put a note, a correction or a repeat on your desk, to look it over | 0 | |
| Read out what's on your desk | 5 | A |
| Hang up | 0 | H |
| Play a record | 15 | R |
| Sign off | Until dawn | |

### What goes on air

These are proved:
- A question puts nothing on the air. All that goes out is what you chose: a caller's own story as they last told it, a note, a correction or a repeat.
- A correction is the opposite of the entry that it corrects, even if you were right the first time.
- Nothing ever changes a broadcast's words or its time. A repeat adds no broadcast, and all that the on-air log gains is its time, on the chosen entry. No other move repeats anything, and an entry that's struck out can't be repeated.
- A repeat teaches its broadcast to exactly the households that are listening and had missed it. Everyone else keeps how and when they learned it. It never outweighs what someone saw in a later minute than its first airing.

These are only tested:
- Each entry of the log stands for its own broadcast, and is struck out once you air something else on its subject. Any other entry can be corrected, or repeated as often as you like. Correcting "can't take anyone" promises plenty of room.
- A repeated entry keeps its place and shows its latest repeat, even once it's struck out. The repeat's script, dawn's "untrue" and the wait before anyone objects all go by the first airing.

### Callers

It's proved that anyone on the phone who has left takes no more questions. What callers ring about, what they say when they're questioned and which note a look gives are only tested, and so are these:
- A rumor sounds just like an eyewitness until you ask. People who ring in a rumor don't act on it, unless they hear it broadcast.
- A caller who sees something, or is asked to look at it, believes their eyes until they have newer word.
- A broadcast that someone missed has no effect on whether they ring. So someone who missed a correction may still object to what they heard.

### Ringing out

These are proved:
- Ringing moves nobody and teaches nobody anything. It leaves the town just as ten quiet minutes would, or five if dawn comes first, and the notepad is unchanged.
- Who answers is settled when the ringing ends. It's the family who live there, if they're in, and otherwise the visitors with the lowest address. An old person never answers, and there's no answer only if nobody else is in.
- Whoever answers has no story to press. Any move but a question to them ends the call.
- No new call comes from a house while it counts as engaged.

These are only tested:
- The phone book lists all 54 houses by neighborhood, in order of address, and marks the shelters and the old people who live alone. Beside each is when you last dialed it, and who answered. It shows nothing else of the night.
- You ring on a line of your own, while the six callers go on waiting. A house is engaged while you're ringing it or talking to it on that line, and not for a call on one of the six.
- If someone in the house is holding, you pick up their line instead, or the lowest of several. That takes no time, and the book doesn't count it as a try.
- No answer sounds the same whatever the reason. A sleeper gets up to answer or to ring, and still hears no radio or gossip.
- Whoever answers can look at anything nearby, or look in, but can't be put on air. Picking up a line ends the call. Opening the book, looking a script over and reloading the page don't.

### Looking in on the old people

Anyone on the phone who's indoors can be asked to look in on the old person of the neighborhood that they're in. That they're indoors there is checked on every call. The visit is settled as things stand when you ask, and the first two columns here are proved.

| The old person is | What happens | Your note |
|-|-|-|
| Warm, at home or under the neighbor's roof | They stay where they are | They're all right |
| Cold at home, and the neighbor is by a stove or in a warm shelter, with a place free | They're fetched there, unless relatives have already taken them along | They're all right |
| Cold at home otherwise | They stay where they are | An appeal, with the address |
| Anywhere else, even under the neighbor's roof if that's cold | They aren't at home, and nothing changes | None |

These are proved too:
- In the first three cases, the old person learns each broadcast that the neighbor had heard by then, even one that they'd only just been told, and no other. Nobody else learns a broadcast, and only the neighbor sees anything.
- Someone who's fetched is then warm, and that stove or shelter isn't overfull. Nobody else moves, not even relatives who are visiting, and dawn's record still has everyone where they really are.

These are only tested:
- You can ask once in a call, and get the note in the table. The neighbor believes it, and both stories tell of the visit. In the last case, the neighbor says only that they aren't at home.
- Nobody else hears of the visit until you read the note out. A stove's owner who came back with an appeal acts on it like any other, and may knock again.
- The exception for someone who's been taken along never comes up.

### What people know

These are proved:
- A broadcast reaches exactly the households that are listening. Anyone else who knows of it heard a repeat, or was told it, unchanged, by a neighbor who knew earlier. Neighbors are whoever is in the same neighborhood at the time, so travelers carry news. Riding in someone's car is no exception.
- Nobody listens while they're asleep or on foot, or while their radio is switched off. In a car, the driver's radio has to be on too. Indoors, they need a working radio of their own, or a warm shelter's. Sleep never keeps a household from listening in the two hours after it begins to worry about a relative.
- A household believes the broadcasts that reached it, what it last saw of each thing, and nothing else.
- What people see is true, and close by. They see the road that they're driving, and the shelter of the neighborhood that they're in. From indoors they can also look at that neighborhood's roads, at the dam or the power yard if it's there, and at whether a neighbor is cold at home. That a look is at something in view is checked on every call. The exception is "safe", which someone who has been to a door or a car may believe of people who are still cold.

When people look around and who talks to whom are only tested, and so are these:
- Everyone else is listening. A worried household hears gossip in its two hours as any waking one does, and people pass on a repeat like any broadcast.
- What someone sees outweighs a broadcast from the same minute.
- Old people who live alone have no radio or car, and at home they hear nothing unless someone knocks or looks in. They're left out of the gossip even once they've been taken along.

### Finding shelter

These are proved:
- Whether a household leaves, where it heads and which road it takes depend only on its own state, its beliefs and the size of its party. They never depend on a broadcast that it missed, or on how a road or a room really is.
- People set out only for a shelter that they believe safe. That means their newest word is that it has room for them all, and it isn't by the river while they fear the dam. Someone who's looking for shelter does choose one, if they believe in a safe one in their own neighborhood. So does a family that's outdoors, if a route is found to any.
- Nobody leaves the warm because of the cold. A warm household sets out for a shelter only if it's by the river and its newest word is that the dam is giving way.
- A household that leaves a building for a shelter has fled the dam exactly when it wasn't yet too cold to stay, and it was then by the river and feared the dam. Nobody else rings to say that they fled.
- Nobody turns onto a road if their newest word is that it's closed, and routes join up and end at the goal. A driver who has that word before halfway, true or not, turns round at once, drives back as far as they came, keeps out of the ditch, and chooses again at the junction.
- A party stays together, and gets into a warm shelter exactly when there's a free bed for each of them. Someone who sets out from a shelter has just seen its free beds as they stand without them.
- A household's traveling changes nobody outside its party, though a keeper who's at home notes that it came to the door. Talking and looking move nobody, and change nobody's goal.

Which of several shelters wins is only tested, and so are these:
- A route is found whenever there is one, and it's the quickest.
- After two setbacks, a household won't pick another shelter that it has to drive to, unless it's stranded. It's stranded if it's outdoors, with no shelter that it would otherwise choose and no way home that it believes open. Then it chooses as usual among those that it believes safe and reachable, however far. An old person alone never drives.
- Turning round on a warning isn't a setback, and shows a driver nothing to believe or to ring in. At or past halfway, a warned driver carries on.
- No bed is kept for people who leave, and newer word outweighs their count.
- Someone whom a relative would have sent out in that minute hasn't fled the dam, and nothing else puts anyone down as fleeing. Those who did flee may ring to say so, wherever they live, once they're in a warm shelter and for as long as they fear it.

### Relatives and neighbors

These are proved:
- A worried relative who's indoors goes to look after two hours, unless their own newest word is that all's well. If no route is found round the roads that they believe closed, they stay put and keep any bed.
- Relatives who leave an old person's house while the old person is in it take them along, if neither is in a party already. From then on they're one party, always in the same place, and the old person makes no choices.
- A neighbor knocks or tows only if their own newest word is an appeal. They change nobody's goal, and can only bring a party from its own house to theirs, or put its car back on its road.
- A neighbor tows a car only if its road leaves their neighborhood, and their newest word of someone in it is an appeal that names that road, or names none.
- When a neighbor takes a party in, all of its minutes in the cold are put back to nothing at once.

These are only tested:
- A relative with no way to go doesn't try later, and what they're told in that last minute counts.
- Until the relatives leave, a neighbor may fetch the old person, who may also walk to their own neighborhood's shelter. Once they've been taken along, "home" is the relatives' house. The old person is still a household, with their own knowledge, story and row in the roll call.
- A neighbor with a stove and a tractor does answer an appeal, and a car stays in its ditch until then. An appeal that names no road has them search each one, which takes longer.
- A stove takes a party only if it has a place for each of them. Whoever is taken in or fetched is warm from that minute, and only the dam or worry for a relative moves them again.

### Dawn

It's proved that the roll call lists each resident exactly once, and nobody else. At dawn, each row says where their household really is, and whether it's really warm. Each of the five totals counts the people with that fate, and they add up to the whole roll.

These are only tested:
- The table, the totals and the map show that roll, and no dot hides another. You can replay the night on the map, follow any household, watch each broadcast spread, and look anyone up.
- Dawn compares your hours of cold with the same storm's under a silent station. Over ten storms, careful hosting does better than careless hosting.
- A broadcast is listed once, with the time of each repeat. Its figures, its map and the stories take each household once, by how and when they first learned it. So someone who first heard a repeat was "listening", and someone who'd been told before that was "told later".
- People who fled the dam count as setting out under the dam broadcast that was their newest word, and under any offer that told them where to go. Their story shows both, and says that they left because of the dam. An old person who was taken along isn't counted as setting out or as fleeing, since the choice wasn't theirs.
- A story says why a warned driver turned round, and the map marks the spot when you follow them. It says once that a relative had no way to go.
- A keeper's story tells of each party that was let in, fetched in or turned away while the keeper was at home, even if the shelter had no heat. Only a household with nothing to tell "had a quiet night".
- Dawn opens on the household that had the most eventful night, not counting those who came to a keeper's door.

### Saving

It's proved that a saved call, note or correction airs the words that were saved with it, and that a saved repeat is never aired as something new.

These are only tested:
- The night is saved in your browser, even in the middle of a call, and your tabs share it. A move in a tab that has fallen behind only catches it up.
- If the game's rules change, a saved night keeps its clock and its on-air log, though its callers, its notepad, its phone book and its outcome may differ.

## Limits and known bugs

These seven limits are meant to stay:
- Relatives don't notice an old person who's in the same shelter, and may give up their beds to go and look for them.
- A neighbor who knocks and has no room counts the household as safe, stops acting on the appeal, and has nothing of the visit in their own story. Relatives who find an empty house count the old person as safe too.
- Dawn's "untrue" doesn't judge how many beds were free, or how someone was doing.
- "Try this storm again" and "Host another storm" erase the finished night without asking.
- A note goes out as "This just in" however old it is, and counts as word from when it's read.
- People pass on a broadcast even if they've seen that it's wrong.
- Relatives may stay until dawn in an old person's cold, empty house. They don't ring from there to say that they're cold, and no appeal can bring them a neighbor.

These three are bugs. To reach storm 4 from storm 1, sign off and click "Host another storm" three times over. To keep airing a line, press its number and then A, or press R whenever it's empty.

- **Within one minute, a story may put news before a choice that was made without it.** In storm 4, keep airing line 4 until dawn. Follow the Bixbys, and tick "Show everything they heard". At 4:10 AM they "Heard from the Patels that the Lindqvist place can't take anyone", and then "Set out for the Lindqvist place". They really set out first.
- **Someone who was turned away from a shelter may ring to say that it has no room, though they've since got in.** In storm 4, keep airing line 2 until 5:00 AM, and pick it up once more. Dale Keene is in the Grange hall, which has two beds free, and says "Don't send anyone else to the Grange hall."
- **The phone book's search misses plurals, and five shelters if they're typed with "the".** Press B, and type "the school gym" or "Hatches". It says "Nobody of that name is in the book.", though "school gym" finds Barb Dunleavy.

## The code

| In site/src | What it has |
|-|-|
| town/ | The town and its rules. Start with broadcast.stet, choice.stet and census.stet. conduct.stet says how a household ought to move, for the proofs |
| station/ | Callers, the switchboard and the host's own line. night.stet has the host's moves |
| words/ | What everyone says |
| game.stet | The night that's being played, and saving it |
| booth/, dawn/, map/ | The views |
| audits/ | Tests that play whole nights. nights.tests runs the audits, and pinned.tests has the figures of twenty nights |
| hosting.tests, town/cast.tests, town/staging.tests | What the tests share: steps on the page, the households' names, and simple towns |

It uses Stet's look, icons, data table, zoomable, tabs, dialog, combobox and shortcuts. The phone book is a combobox and not a data table, since it's a list to pick from, and its order settles who answers and so mustn't be sorted. Toasts were left out because the desk already shows what each move did, and tooltips because every control has its own words, and the map has to work by touch. The household picker is the browser's own select and not a combobox, since the roll call already searches by name.

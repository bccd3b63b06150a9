# Reviews

## 2027-01-08, at e06ea30

Three bugs, none of them in repeating. Each was seen on the built page, in Chromium.

**Tried.** 3,000 nights of random moves over 1,500 storms, each also saved and loaded again: none panicked, overfilled a shelter or came back different. Their stories were searched for things that make no sense. On the page: 93 repeats, 93 corrections, a repeat on one tab's desk while another tab corrects it, blocked storage, saves that are cut short or out of range, keys under open dialogs, and double clicks and taps on the move that brings dawn, on screens from 320 to 1920 pixels wide.

Below, "air line 1" is the keys 1 and A, and every night starts at 10:00 PM. "Host another storm" leads from storm 1 to storm 2, and so on.

### Bugs, worst first

**1. Someone who's taken in by a stove walks straight back out into the cold.**
- Input: in storm 2, air lines 1, 2 and 3 (the last is the appeal for Orpha Ames), and sign off. Follow Orpha.
- Right: the Hatches fetch her at 1:10 AM, and she stays by their stove. She's warm, and nowhere near the river. README.md says that someone who's fetched "doesn't set out again because of the cold that they've left", and that does hold when the host has a neighbor look in.
- Seen: at 1:10 she's "Taken in by the Hatches, who have a woodstove", and in the same minute "Set out for the Thibault farm". She's turned away, goes home, and is found in her cold house, with 8 h in the cold. Nobody comes for her again. If you play records instead of signing off, Wendell Hatch is on line 5 at 1:15 saying "we're all here losing at cribbage", and the desk offers "Orpha Ames is all right".
- It happens to families too. With a host who airs callers at random, it happened in 381 of 1,000 storms, and in 127 someone who had left a stove like this was cold at dawn. In storm 1, air lines 1, 2 and 5, sign off, and follow Everett Quimby.

**2. Dawn blames the wrong broadcast when people flee the dam.**
- Input: in storm 1, air line 5 (the gym), play 20 records, air line 2 at 3:15 AM ("The dam is giving way"), and sign off.
- Right: the dam's row in "Your broadcasts" counts those who set out because of it, and their stories say why they left. The Trans and the Ostrows leave warm houses at 3:20 for no other reason. Without that broadcast, they stay home and are never cold.
- Seen: the dam's row has "50 listening, 23 told later", and nobody set out. Those seven people are added to the gym's 10:00 PM offer instead, which goes from 85 set out to 92. The Trans end in a ditch, and their story goes from the gym's offer straight to "3:20 AM Set out for the school gym". The dam appears only under "Show everything they heard". So the false alarm looks as if it moved nobody.

**3. A story can put news before a choice that was made without it.**
- Input: in storm 4, air line 4 all night, playing a record whenever it's empty. Follow the Bixbys, and tick "Show everything they heard".
- Right: they set out, and are told afterward. README.md says that nobody sets out for a shelter unless their newest word of it is that there's room.
- Seen: "4:10 AM Heard from the Patels that the Lindqvist place can't take anyone", and on the next line "4:10 AM Set out for the Lindqvist place". They change course at 4:15, so it's the story that's wrong. About 3 nights in 100 have such a pair of lines.

### For the owner to decide

These may be deliberate, but a player could be hurt or misled by them.

1. **Should relatives notice an old person who's in the same room?** In storm 7, air line 2 all night, playing a record whenever it's empty. The Delgados and Everett Quimby are both in the gym from 1:55 AM. At 2:20 the Delgados give up their beds to look for him, find that he "had already left", and end in a ditch. It follows from the proved rule that a relative goes unless they've had word. It happened 45 times in the 3,000 nights.
2. **Should a neighbor who leaves someone in the cold count them as safe?** The claims allow it, and the neighbor then stops acting on the appeal. In storm 9, air line 1 all night in the same way. At 2:45 AM the Keenes knock at the Marchettis' cold house and have no room for five. The Marchettis are still cold at dawn, and the Keenes' story doesn't mention the visit. Relatives who find an empty house also put the old person down as safe, wherever they are.
3. **Should "untrue" judge what's said about beds?** In storm 1, air line 5, correct it at 10:15 and sign off. "The school gym can't take anyone" went out with all 36 beds free, and has no badge. Neither README.md nor the page says that the badge leaves this out.
4. **Should starting again ask first?** "Try this storm again" and "Host another storm" erase the finished night at once, with no way back. At 390 by 844 pixels, the first can appear just where "Read it on air" was at 5:55 AM. A double click is ignored, but a separate second press loses the night.

## 2027-01-08, second review, at b81b202

Four more bugs, all smaller than the first one above. Each was seen on the built page, in Chromium. The code hasn't changed since the first review, so its bugs and questions still stand.

**Tried.** That review looked at saving, repeating and the stories, so this one looked at what callers say, towing, the notepad, the phone book and dawn's controls. In 1,200 nights over 150 storms, calls were compared with what had happened to the caller. In those and 600 more, each tow was compared with the appeals that had gone out.

These held up on the page: six nights of random clicks, with reloads along the way; every printed name in the phone book; Ctrl, Alt and a held Enter; clicking each of the 54 houses at dawn; zooming and the slider; searching and sorting the roll call; and short or sideways screens.

"Air line 2 all night" is the keys 2 and A, or R whenever that line is empty.

### Bugs, worst first

**4. A tractor rescues a car from a ditch that nobody has heard about.**
- Input: in storm 4, question and air line 2 all night (2, Q, A). Follow the Bixbys.
- Right: they stay in their second ditch. README.md says that "a car stays in a ditch until a neighbor with a tractor hears of it", and SPEC.md has people act on what they've heard.
- Seen: the only broadcast about them is at 4:45 AM, "The Bixbys are in a ditch by Cider Lane", and the Fisks pull them out at 4:55. At 5:50 they slide off the Iron Bridge, and in that same minute they're "Pulled out by the Nakamuras", of School Hill, which Cider Lane doesn't reach.
- With a host who questions every caller on one line, a car was towed from a road that no appeal had named in 39 of 600 nights. The claim about towing allows it.

**5. Callers report results that never happened, or that they know are no longer so.**
- Input: in storm 2, air line 2 until 2:45 AM, and pick it up once more. Then sign off, and follow the Greers with "Show everything they heard".
- Right: only someone who left because of the dam says so. SPEC.md makes later calls the way that the host learns the results of a broadcast.
- Seen: Loretta Greer says "We heard about the dam and got out with what we could carry." The Greers left a cold house at 1:55 and were in the gym by 2:20. The dam was first aired at 2:30. Of 386 such calls, 53 came from people who first heard of the dam after they'd left.
- Also: in storm 3, air line 4 until 4:30 AM, and pick it up. Colleen Burke, "at the school gym", says "Don't send anyone else to the school gym. We stood on the step with our pillows, and there was no room." The Burkes have had beds there since 3:35, and two more are free. A call like this came in 47 of the 1,200 nights.

**6. Dawn says that a swamped keeper had a quiet night.**
- Input: in storm 1, air line 1, play four records, and pick up line 3. Then sign off, and follow the Thibaults.
- Right: their story doesn't contradict their call. This is SPEC.md's own example, of one generous offer that draws a crowd.
- Seen: at 11:15 PM Armand says "13 people have come to the Thibault farm. I counted. I'm turning children away, and I can't bear it." At dawn their whole story is "They had a quiet night, and never left the warm." Some keeper's night is told like this in 1,178 of the 1,200.

**7. The phone book can't find five of the nine shelters by the names that the game gives them.**
- Input: press B, and type "the school gym" into "Find a name, a shelter or a neighborhood".
- Right: it finds Barb Dunleavy, as "school gym" does. Callers, the desk and the log all say "the school gym".
- Seen: "Nobody of that name is in the book." It's the same for the Thibault farm, the Legion hall, the Lindqvist place and the Okafor cabin, though "the Grange hall" and "the Pruitt house" are found. "Hatches" and "the Delgados" find nobody either.

### For the owner to decide

5. **Should an old note go out as fresh news?** In storm 1, air line 5, ask line 4 "Can you see the Covered Bridge?", play records until 3:20 AM, and read the note. The script says "This just in" of a look at 10:15 PM, and dawn marks it untrue. It counts as word from 3:20, so it outweighs what anyone saw in between, which a repeat never does.
6. **Should people pass on news that they've seen to be wrong?** In storm 5, air line 2 all night, and follow Winifred Thayer. At 3:30 AM the Keenes come to her straight from St. Anne's, where the heat failed on them, and tell her that it has plenty of room. She walks there alone, and finds it dark and cold.
7. **Should relatives stay on in an old person's empty house?** In that same night, a neighbor takes Winifred in at 3:45. The Keenes sit in her cold house until dawn, and their story ends at "Found Winifred Thayer at home". From there they never ring to say that they're cold, and no appeal can bring a neighbor to them. A family ended like this in 137 of the 1,200 nights.

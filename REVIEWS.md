# Reviews

The owner has settled the seven questions below as the program stands. README.md lists the bugs that
remain, under "Known limits", and the rest are fixed.

## 2027-01-09, at 0100ae2
I ran the world natively for one to four years at a time: the four reaches and their examples, about
700 random staircases (500 against their forecasts), and 80 runs with stones set at random. I drove
the built page in Chromium, with its GPU in software: strokes that end on a panel, the keys, two
tabs, full and spoiled storage, 1,000 boulders, and a phone's window. Nothing panicked. In the runs
that checked them at every step, the ledger balanced, each leap kept its rule, and tries kept 2
seconds apart. Each bug below was seen in the page. Pixels are in a window of 1280 by 720.

### Bugs
1. **A staircase that's blocked every summer is announced as open all year.**
   - Input: in Alder Brook, click Show me, and cut a second notch in the fourth weir at (635, 271).
     Wait 5 seconds, click Autumn, and let the year run round to summer.
   - Right answer: no such news. SPEC.md has fish climb through the summer trickle, and here they
     can't. The page's own forecast says that summer "Fails".
   - Seen: 20 seconds into summer, "Open all year round", and "Alder Brook is open in all four
     seasons", with "On to Mill Bend". A second later the way is blocked, with the news still up, and
     2 seconds after that summer fails. Click Autumn before then, and the news and four ticks stay,
     beside a forecast in which summer fails. The record does keep README.md's rule of 20 seconds,
     so that rule allows this.
2. **A salmon is left on the dry bank for good.**
   - Input: open Mill Bend as it's found, wait 5 seconds, and click Clear. Look at the far bank by
     the mouth, which is easiest in a wider window, such as 1500 by 620.
   - Right answer: it's washed back into the river like the rest. README.md lets a sliding salmon
     pass over a dry crest, but a rest needs 40 cm of water.
   - Seen: a salmon lies on the dry stones at x = 0.2 m, y = 3.0 m, and in the section it hangs above
     the water. It's there 20 seconds later, and still there after a year (after two, natively).
     Clearing at 15 seconds does the same natively, and so does clearing the example at 10 or 15.
3. **A weir that has too many notches is told to cut another.**
   - Input: in Alder Brook, click Show me, cut two more notches in the first weir, at (170, 264) and
     (170, 306), and open the forecast.
   - Right answer: advice that helps, or none. The trickle is spread over three notches, and summer
     passed until the last was cut.
   - Seen: summer fails with "Too little water on the crest … there's 11 cm. Cut a notch to gather
     the flow." Cut one at (170, 347), and there's 10 cm, with the same advice.
4. **When the browser is short of room, a change in another tab and reach takes away Undo steps.**
   - Input: set 60 boulders in Alder Brook. Fill the site's local storage to within 300 characters
     (I added a key by hand). In a second tab, go to Bare Chute and click Show me. In the first, undo
     as far as it goes.
   - Right answer: all 60. README.md says that a tab keeps its steps until it's reloaded or another
     tab takes a step "in that reach", and can still use those that are dropped for room. It does
     undo 60 if there's room, or if Show me is clicked in the same tab.
   - Seen: Undo stops after 48, with 12 boulders left.

### For the owner to decide
These keep README.md's rules, but could mislead a player.
- **Should summer pass before the pools have drained?** Take Mill Bend's example, with a notch at
  x = 5.48 m, y = 5.97 m and a boulder at 12, 3. The forecast passes every season, and the page says
  "Open all year round". Click Summer again as it ends, and it fails with "Pool too shallow". Left
  alone, the way is blocked for most of autumn's first 9 seconds, which don't count. Of 260 altered
  examples that passed their forecast, 10 failed when summer was held for another minute.
- **Should the forecast judge a spring that follows a winter?** Its spring starts with full pools.
  Of 240 random staircases, two in Bare Chute were told that spring "Passes", and failed the second.
- **Should a season fail while new pools are filling?** Let Bare Chute's summer run for 15 seconds,
  then click Summer and Show me. The "staircase that works" fails summer and autumn, and for some 50
  seconds the note mostly says "Cut a notch", though every weir has one.
- **Should a leap need slow water?** Only depth counts. In Raven Gorge's example, about one spring
  leap in eight starts in water that runs at 2 to 2.8 m/s, which the page calls "no place to rest".
- **Should a look at another reach wipe the record?** It does, with the count of salmon home, and
  README.md doesn't say so.

That no route goes down a fall did no harm that I could find. In 289 blocked surveys of 200
staircases, most with a dead-end lane, allowing it would have opened none.

## 2027-01-09, at b348351
I looked where the review above didn't: whether the note tells the truth about a step, whether salmon
keep moving and trying, and the browser's own ways of failing. Natively, I ran 480 random staircases
and 143 examples, most with pieces taken out, for two years each, and read their forecasts' lists. I
ran each example for 15 years. In Chromium, with its GPU in software, I tried 299 sizes of window,
other keyboards, a held key, a second mouse button, forbidden storage, a forecast whose files fail to
load and then come back, and a scribbled weir of 900 moves. Nothing panicked. In the 202 runs that
ended with every season passed, at least four salmon got home in each season of the second year.
Each bug below was seen in the page. Pixels are in a window of 1280 by 720.

### Bugs
1. **A step of a meter is reported as a leap of 16 cm that lacks 3 cm of water.**
   - Input: in Alder Brook, click Show me, and remove the first and third weirs, at (172, 300) and
     (478, 230). Click Spring, and wait 10 seconds.
   - Right answer: the step that stops the salmon. The water stands at 1.44 m below the lowest weir
     and 2.44 m above it, and in autumn the note says "This step is 99 cm". README.md allows for a
     mark on a passing wave in the surge after a change, but this water has settled.
   - Seen: "Pool too shallow. A leap of 16 cm needs 40 cm of water, and has 37 cm", for as long as
     spring is held, and as step 1 of the forecast's spring. That leap goes sideways along the foot
     of the weir, so 3 cm more wouldn't get a salmon over. Natively, it's the same without the second
     and fourth weirs, or the fourth and sixth, and in Bare Chute without the first and third.
2. **No salmon tries a step that's marked "Pool too shallow", though there's a pool to try it from.**
   - Input: bug 1's. Or in Raven Gorge, click Show me, remove the top weir at (958, 215), and click
     Winter every 25 seconds.
   - Right answer: a try now and then, as the ticket and README.md say. Both have water that's over
     40 cm deep, 1 to 2.4 m from the cross, with a meter of its own pool ahead.
   - Seen: no try in 75 seconds of the brook's spring, with some 20 salmon lying calmly under the
     weir. They do try it in autumn. There's none in 100 seconds of the gorge's winter, either. There,
     nearly all 28 salmon end up heaped within a meter of the cross, where it and a boulder hide
     them, so that the river looks almost empty.
3. **Remove takes away the weir beside the one that's clicked.**
   - Input: in Bare Chute, draw a weir from (600, 100) to (600, 500), and then one from (628, 100) to
     (628, 500). They don't touch. Choose Remove, and click the first one's stones at (607, 300).
   - Right answer: the first weir goes, since the pointer is on it.
   - Seen: the second goes, and the first stays. With a mouse, the red ghost shows this beforehand,
     and Undo brings it back.
4. **A salmon is pinned under a fall for the whole flood, while the way is open.**
   - Input: in Raven Gorge, click Show me, and remove the top notch at (959, 306). Go to another reach
     and back, and let it run into its second spring. Look at (660, 270), beside the boulder.
   - Right answer: it swims on or is washed down. It needs a rest before its strength runs out, and
     this water runs at 2.3 m/s, with slack water a meter downstream.
   - Seen: it stays on that spot until the flood ends. With Spring held, it was still there after 2
     minutes, while 54 others got home, and natively after 200 seconds. Natively, it also happens in
     the unchanged example's tenth spring, and a salmon was stuck for 30 seconds or more in 13 of the
     480 random staircases.
5. **On the smallest phones, the note and the count of salmon home can't be read.**
   - Input: open Raven Gorge in a window of 568 by 320, and then 320 by 568.
   - Right answer: the reason for the blockage, and the count, as at 667 by 375. README.md gives no
     least size, and the forecast is tested at 568 by 320.
   - Seen: sideways, the tools cover all of the note but its heading, and the seasons' names are cut
     to "ummer" and "utumn". Upright, the count is beyond the window's right edge.

### For the owner to decide
- **Should the warning that saving failed cover Undo?** With the site's storage forbidden, click
  Clear. "Your changes couldn't be saved on this device" lies over Undo, Redo, Start over, Remove and
  the weir's height until it's dismissed. After that, the next unsaved change brings no warning.
- **Should the forecast hide the tries in the section?** README.md says that it lies over the
  section. At 1280 by 720, that's nearly all of the section below Alder Brook's fourth weir.

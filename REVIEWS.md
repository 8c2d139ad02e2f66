# Reviews

## 2027-01-09, at 0100ae2
I ran the world natively for one to four years at a time: the four reaches and their examples, about
700 random staircases (500 against their forecasts), and 80 runs with stones set at random. I drove
the built page in Chromium, with its GPU in software: strokes that end on a panel, the keys, two
tabs, full and spoiled storage, 1,000 boulders, and a phone's window. Nothing panicked. In the runs
that checked them at every step, the ledger balanced, each leap kept its rule, and tries kept 2
seconds apart. Each bug below was seen in the page. Pixels are in a window of 1280 by 720.

### Bugs
1. **A staircase that's blocked every summer is announced as open all year.**
   - Input: in Alder Brook, click Show me, and cut a second notch in the fourth weir at (635, 271).
     Wait 5 seconds, click Autumn, and let the year run round to summer.
   - Right answer: no such news. SPEC.md has fish climb through the summer trickle, and here they
     can't. The page's own forecast says that summer "Fails".
   - Seen: 20 seconds into summer, "Open all year round", and "Alder Brook is open in all four
     seasons", with "On to Mill Bend". A second later the way is blocked, with the news still up, and
     2 seconds after that summer fails. Click Autumn before then, and the news and four ticks stay,
     beside a forecast in which summer fails. The record does keep README.md's rule of 20 seconds,
     so that rule allows this.
2. **A salmon is left on the dry bank for good.**
   - Input: open Mill Bend as it's found, wait 5 seconds, and click Clear. Look at the far bank by
     the mouth, which is easiest in a wider window, such as 1500 by 620.
   - Right answer: it's washed back into the river like the rest. README.md lets a sliding salmon
     pass over a dry crest, but a rest needs 40 cm of water.
   - Seen: a salmon lies on the dry stones at x = 0.2 m, y = 3.0 m, and in the section it hangs above
     the water. It's there 20 seconds later, and still there after a year (after two, natively).
     Clearing at 15 seconds does the same natively, and so does clearing the example at 10 or 15.
3. **A weir that has too many notches is told to cut another.**
   - Input: in Alder Brook, click Show me, cut two more notches in the first weir, at (170, 264) and
     (170, 306), and open the forecast.
   - Right answer: advice that helps, or none. The trickle is spread over three notches, and summer
     passed until the last was cut.
   - Seen: summer fails with "Too little water on the crest … there's 11 cm. Cut a notch to gather
     the flow." Cut one at (170, 347), and there's 10 cm, with the same advice.
4. **When the browser is short of room, a change in another tab and reach takes away Undo steps.**
   - Input: set 60 boulders in Alder Brook. Fill the site's local storage to within 300 characters
     (I added a key by hand). In a second tab, go to Bare Chute and click Show me. In the first, undo
     as far as it goes.
   - Right answer: all 60. README.md says that a tab keeps its steps until it's reloaded or another
     tab takes a step "in that reach", and can still use those that are dropped for room. It does
     undo 60 if there's room, or if Show me is clicked in the same tab.
   - Seen: Undo stops after 48, with 12 boulders left.

### For the owner to decide
These keep README.md's rules, but could mislead a player.
- **Should summer pass before the pools have drained?** Take Mill Bend's example, with a notch at
  x = 5.48 m, y = 5.97 m and a boulder at 12, 3. The forecast passes every season, and the page says
  "Open all year round". Click Summer again as it ends, and it fails with "Pool too shallow". Left
  alone, the way is blocked for most of autumn's first 9 seconds, which don't count. Of 260 altered
  examples that passed their forecast, 10 failed when summer was held for another minute.
- **Should the forecast judge a spring that follows a winter?** Its spring starts with full pools.
  Of 240 random staircases, two in Bare Chute were told that spring "Passes", and failed the second.
- **Should a season fail while new pools are filling?** Let Bare Chute's summer run for 15 seconds,
  then click Summer and Show me. The "staircase that works" fails summer and autumn, and for some 50
  seconds the note mostly says "Cut a notch", though every weir has one.
- **Should a leap need slow water?** Only depth counts. In Raven Gorge's example, about one spring
  leap in eight starts in water that runs at 2 to 2.8 m/s, which the page calls "no place to rest".
- **Should a look at another reach wipe the record?** It does, with the count of salmon home, and
  README.md doesn't say so.

That no route goes down a fall did no harm that I could find. In 289 blocked surveys of 200
staircases, most with a dead-end lane, allowing it would have opened none.

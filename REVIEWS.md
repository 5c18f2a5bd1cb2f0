# Reviews

## 2027-01-09, after "Let me try this cloth again" (ee1cb0b)

**No bug found.** I read the rules, the state, the speaker and the views, and played the built page in Chromium. Nobody listened to it.

- **Another try.** On each tweed I played a mix of taps, leans and misses, then all taps, then the same mix. The first and third bolts and figures were the same, and "Last try" was always the song just before. In 200 generated songs, Effie's thumps were the same whatever the strokes.
- **A whole song in real time,** on Minch, with Space, a repeating key, the mouse let go off the table, and two pauses. All 80 beats and 60 leans were counted, and tapping on after the end pressed nothing.
- **Odd songs.** A lesson that kept only 28 of 164 beats, and one that felted a section at 540 mm, both ended and were measured.
- **Bests.** Two tabs each kept theirs, and so did a reload during "That'll do". A saved best that was cut short did no harm. With storage full or blocked, the bolt was measured and the page said that it couldn't save.
- **Doing it twice.** A double click or double tap on "Try this cloth again" kept the cloth, even where the by-ear switch comes up under the pointer, as at 1024 by 768.
- **Layout.** Nothing scrolled sideways at the measuring, in 21 sizes from 320 by 568 to 2560 by 1300. At 1280 by 800, both buttons were in view after songs of four, six, eight and ten verses.

### For the owner to decide

README.md names the first three, so I don't count them as bugs.

1. **A delay that grows during a verse can cost beats, with no warning.** On Crotal, I raised the reported delay from 0 to 400 ms in the first verse, as putting on wireless headphones might. The thumps were then heard about 175 ms after the ring closed, and a tap on them was "Too late". The sentence about late sound stayed away, since it's only for delays above 400 ms. This lasts until the next count, which can be 32 beats away. With a rise to 300 ms, the tap was kept.
2. **A busy page can turn a tap into a lean.** A press of 200 ms, whose release took 100 ms to reach the page, was "Leaned". That takes 10 mm in place of 1, so a player who repeats their strokes on another try could get a different bolt.
3. **Another try is never by ear,** which is README.md's open question. The switch also stays off for later cloths, so a player by ear who tries one cloth again has to remember to turn it back on.
4. **Nothing guards "Effie daydreams and wakes on the same sung beats" when the strokes differ.** It's true today. But in a scratch copy where her luck went by passes, so that a miss shifted it, all 139 claims were still proved, and the tests in rules/ and again.tests passed. I didn't run the other tests on that copy.

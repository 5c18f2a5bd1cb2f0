# Reviews

## 2027-01-09, after "Let me try this cloth again" (ee1cb0b)

**No bug found.** I read the rules, the state, the speaker and the views, and played the built page in Chromium. Nobody listened to it.

- **Another try.** On each tweed I played a mix of taps, leans and misses, then all taps, then the same mix. The first and third bolts and figures were the same, and "Last try" was always the song just before. In 200 generated songs, Effie's thumps were the same whatever the strokes.
- **A whole song in real time,** on Minch, with Space, a repeating key, the mouse let go off the table, and two pauses. All 80 beats and 60 leans were counted, and tapping on after the end pressed nothing.
- **Odd songs.** A lesson that kept only 28 of 164 beats, and one that felted a section at 540 mm, both ended and were measured.
- **Bests.** Two tabs each kept theirs, and so did a reload during "That'll do". A saved best that was cut short did no harm. With storage full or blocked, the bolt was measured and the page said that it couldn't save.
- **Doing it twice.** A double click or double tap on "Try this cloth again" kept the cloth, even where the by-ear switch comes up under the pointer, as at 1024 by 768.
- **Layout.** Nothing scrolled sideways at the measuring, in 21 sizes from 320 by 568 to 2560 by 1300. At 1280 by 800, both buttons were in view after songs of four, six, eight and ten verses.

### For the owner to decide

README.md names the first three, so I don't count them as bugs.

1. **A delay that grows during a verse can cost beats, with no warning.** On Crotal, I raised the reported delay from 0 to 400 ms in the first verse, as putting on wireless headphones might. The thumps were then heard about 175 ms after the ring closed, and a tap on them was "Too late". The sentence about late sound stayed away, since it's only for delays above 400 ms. This lasts until the next count, which can be 32 beats away. With a rise to 300 ms, the tap was kept.
2. **A busy page can turn a tap into a lean.** A press of 200 ms, whose release took 100 ms to reach the page, was "Leaned". That takes 10 mm in place of 1, so a player who repeats their strokes on another try could get a different bolt.
3. **Another try is never by ear,** which is README.md's open question. The switch also stays off for later cloths, so a player by ear who tries one cloth again has to remember to turn it back on.
4. **Nothing guards "Effie daydreams and wakes on the same sung beats" when the strokes differ.** It's true today. But in a scratch copy where her luck went by passes, so that a miss shifted it, all 139 claims were still proved, and the tests in rules/ and again.tests passed. I didn't run the other tests on that copy.

## 2027-01-09, a second look (27bbc28)

**Two small bugs, both only in high-contrast mode.** I found none in the rules, the timing or the sound. I played the built page in Chromium, and nobody listened to it.

### Bugs

For both, turn on forced colors, as a contrast theme in Windows does. I used Chromium's emulation of it, which is in DevTools under Rendering, as "forced-colors: active".

1. **Every grade is shown as five stars.**
   - Input: take your seat at Crotal, and tap every beat.
   - Right answer: one star of five, since the spread was 76 mm, and two stars need 50 or less. That's what the same measuring shows with forced colors off.
   - What it did: it showed "★★★★★", all alike, above "Bring that down to 50 for another star." Heather did the same at 74 mm in the dark theme, and at 80 mm in the light. The label for screen readers was right: "1 out of 5".
2. **Some words can't be read.**
   - Input: open the first screen, in either theme. Then finish a song in the light theme.
   - Right answer: the tweeds' names and the measuring's words are legible, as the rest of the text is. The key is all that says what ▼ and ● mean.
   - What it did: the chosen tweed's name was black on near black in the dark theme, and white on near white in the light. At the measuring, the key and the bolts' titles were pale cream on white.

### What else I tried

- **Random songs against a model written from the tickets.** There were 24, on all three tweeds, with taps, leans, misses, late and repeated presses, and about 25 pauses each, many in the middle of a press. Delays ran from 0 to 600 ms and changed at pauses, and frames from 30 to 140 a second. The counts of beats, leans and choices, each section's mistakes and the sentence about them all agreed, and no section grew.
- **By ear, in real time, with a live audio context** at 8, 16, 44.1 and 96 kHz. Seven songs that went only by the pats' pitch kept every beat, made no mistake, and earned three to five stars. Leaving out each song's first, the knocks were due within 16 ms of the ring closing. Nothing clipped, and four songs in a row left no sound nodes behind.
- **Stalls and slow frames.** A tap or a lean that was made while the page hung, for 200 to 1,500 ms, was counted rightly. At 30 frames a second, with delays up to 400 ms, no knock was more than 13 ms late.
- **Fingers.** A tap on a callout or a remark that then vanished, one that slid off the pad, and one with another finger resting on the table were all still taps.
- **Leaving and coming back.** Going to another page and back, or freezing the tab, paused the song. The by-ear switch agreed with the table after Back and after a reload. A page that came back showed, and kept, a best that another tab had saved meanwhile.
- **Small screens during a song.** Nothing scrolled sideways on the first screen, in a lesson or at a pause, in 12 sizes down to 280 by 653 and 320 by 200.

### For the owner to decide

1. **Enter stops thumping after a click on the table.** The click takes the focus from the pad, so Enter then misses each beat in silence, while Space still works. README.md offers only Space, the table and the pad, so I don't count it as a bug.
2. **The pad goes on saying "Tapped" through a beat that's being missed.** It changes to "Thump on the beat" only as that beat ends. So it still said "Tapped" 300 ms after the first lost Enter, above. README.md says that "a missed beat is never reported as kept", which is true only from the end of that beat.

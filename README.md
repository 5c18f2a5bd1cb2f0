# Thumping the Tweed

This is a rhythm game about waulking, the Hebridean way of shrinking new tweed by thumping it round a table to a song. Five neighbors sing and thump, each with an uneven habit. You keep time with them, and choose which beats to lean on, so that the twelve sections of the loop shrink alike. The page makes all of its own sound. The tune is original, and the syllables mean nothing.

## Play a first song

The game is a web page that's written in Stet, whose pages are experimental. Start it from this folder, and open the address that it prints.

    $ stet run
    Open http://127.0.0.1:8080

1. Press **Take your seat**. The page says "Verse 1: 8 lines", and Mòrag, the leader, counts from "Ready… 1" to "Ready… 4".
2. A ring closes on each beat, round section 1 in your hands. After the count, tap Space as it closes. The pad beside the table says "Tapped", and the cloth moves on to section 2.
3. On the next beat, hold Space for about half a beat. The pad says "Leaned". A lean passes the cloth too, but shrinks your section ten times as much.
4. Keep every beat, and watch the chalk marks in the middle of the table. Lean when your section's mark stands above the line, since it's slack, and tap when it doesn't. Escape pauses.
5. After about a minute and a half, the page says "That'll do." The bolt is then measured, and the less its sections differ, the more stars it earns.

Slack cloth rings and tight cloth thuds, so you can also play with no chalk. **By ear alone** gives you two pats between beats, and a rising pair means that your next section is slack. **Take a lesson** teaches you to follow them.

## What's proved, and what's only tested

    stet prove             # proves the claims
    stet test              # runs the tests, some of which need Chromium
    stet test --scripts    # also plays the built page in Chromium, and measures its sound and contrast

### Proved

The proofs cover the game's rules and the speaker, with the figures that [the rules](#the-rules) give. That the page feeds those rules correctly, and then shows, plays and saves their answers, is only tested.

- **The cloth** moves exactly one place for each tap or lean that's played, and at no other time. Its sections never change order or grow longer, even partway through a beat, across a pause or as a device's delay changes.
- **Each beat** that's played shrinks your section by just your stroke, and every other by just the thump at its place. Each neighbor thumps at her own place, as hard as her habit says, and only Effie ever lets a beat go by. The habits themselves are only tested.
- **A press** keeps a beat just when the rules say, even if it's slow to reach the game, as long as the beat hasn't ended. It's then a tap or a lean by how long it's held. None is shown as a lean until 270 ms after it was made, though a shorter one can become a lean if its release is slow to arrive. Whatever the delay, the latest press that's in time can still become a lean.
- **The leader** picks each verse's length, sings it in full and stops as the rules say. Keeping time ends the song within about 1,900 kept beats. That 300 are enough is only tested.
- **Each thump's sound** in the song is made from the tone of the section that it strikes, and from nothing else. A tighter section's tone is always set lower, duller and shorter. That it then sounds so is only tested.
- **A beat's sounds** include each of the neighbors' thumps once, or one knock in a count. They're due on the beat that you're judged by, or at most 16 ms after it. They leave time for the delay that's allowed for, as long as the page asks for them in the beat's first 20 ms.
- **A device's delay** is taken up only in a count, and only as far as 400 ms. One of 200 ms or less doesn't move the beat. A delay slows the song, and calls for the warning of late sound, just when the rules say.
- **The speaker** starts each sound once, if the browser has sound, and asks for it to start when it's due, less an allowance for the delay. The allowance is only tested, and a sound whose moment has gone by is still late. The timing isn't proved for the speaker's first 120 ms plus the delay, while it warms up. This proof relies on Stet's experimental model of a page, and stops short of Web Audio's own calls.
- **Choices** are each judged once, as the rules say. A press isn't judged while it could still become a lean, and no judgment is taken back.
- **Pats** follow the beats that the rules name, with their tones and timing, and come from the center. In a song with pats, every judged stroke has a pair on the beat before it. If you lean when they rose and tap when they didn't, you're never called wrong, even across misses, counts and pauses.
- **Each kind of song** shows its chalk just when the rules say, and no kind both saves a best and has remarks.
- **The measuring** finds the true spread, and picks the section that the rules call most misjudged. It picks none only if there's no mistake.
- **Another try** begins with the same tweed and lengths, with section 1 in your hands and nothing counted. The same strokes give the same bolt, verses and choices, whatever their timing, the pauses, the delay or the earlier tries. Effie does the same on each sung beat that two tries both reach, whatever your strokes.
- **"Last try"** is the spread of the song just before on that cloth, and a new cloth has none. Nothing in a song changes it or swaps the cloth. That the song just before was finished is checked at run time, each time that you try again.

Stet also checks any index or sum that it can't prove safe, and stops that step of the game if the check fails. The proofs don't rule that out, and cover only steps that finish.

### Only tested

- **Page tests cover how the page uses the rules.** That takes in keys, the mouse and fingers, pauses, the kind of song, which buttons bring a new cloth, what's shown and when, the saved bests and small screens. They also cover the figures and drawings of the measuring, and that its two buttons are in view at 1280 by 800 and in reach on a phone.
- **Some play whole songs.** One replays the sounds on a plain model of the table, and has to arrive at the bolt that's measured. One earns five stars from nothing but the pitch of its own thumps, and others follow the first song above.
- **Some draw their steps at random.** One checks that a cloth that's played by ear has never been on show. Another changes the delay, and checks that a tap on the heard beat is kept unless the warning is showing.
- **Recordings check what reaches the device.** They cover the timing of sounds and presses, the silence of a pause, pitch, panning and clipping. With delays of up to 400 ms, the count is heard within 25 ms of the ring closing, and presses are judged by it. Every pat's pitch can be measured over the rest, to 1 mm on Crotal with no delay and to 3 mm on Minch with 400 ms. The pats' loudness is checked on Crotal.
- **Pictures check the contrast themes,** in Chromium's emulation at 1280 by 800. They measure every word that isn't covered, the marks that have to stand out, and the stars.
- **Smaller tests cover the rest,** which is the tune, the singing, the mix, the weaving, the grades and the page's clock.

### Not checked

The game has only been tried in Chromium. Nobody has judged the sound by ear, or played on a real phone or real wireless headphones, which may not report their true delay. Nobody has tried a real contrast theme, whose colors differ from the emulation's. No test shows whether a slow device keeps up. In a trial with Chromium slowed eight times, it kept every beat, though a few sounded up to 130 ms late. Slowed twenty times, its sound fell half a beat behind.

## The rules

### The song

There are three tweeds, each with its own pace and musical mode. The leader picks each verse, including the first, from the cloth as it is then. She sings a line of four beats for each 15 cm still to shrink, rounded up, from two lines to eight. She stops after a verse if, and only if, 5 cm or less is left. The measuring comes a moment later, or at once if you press Escape.

A tap takes 1 mm from your section and a lean takes 10. Shrinking stops at 540 mm, which is solid felt. If you miss a beat, the cloth stays where it is, and the neighbors pound the same sections again.

Escape pauses the song. The circle also waits if you leave the window, or press nothing for about eight beats. "Start over" is off for the first second and a half, so that a stray thump can't lose the cloth.

### Presses

- You can press Space, Enter, the table or the pad, wherever you last clicked. But if a button other than the pad has the focus, Enter works that button and doesn't thump, while Space still thumps. The repeats of a key that's kept down do neither.
- The first press within 150 ms of a sung beat keeps it, and no other does. The pad may go on naming your last stroke until a missed beat ends.
- That press is a lean if it's held for 270 ms, or until the beat ends. If it's let go sooner, or a pause cuts it short, it counts as whatever the screen was showing. So a lean that has been shown is never taken back, even if its release was just slow to reach a busy page.

### Three kinds of song

| Kind | Chalk marks and shades | Pats | Remarks | Best |
|-|-|-|-|-|
| With chalk | Throughout | No | No | Saved |
| By ear alone | Never | Yes | No | Saved apart |
| A lesson | Until the first verse ends | Yes | Yes | Not saved |

Chalk marks compare each section with the average. A lesson is the same whether "By ear alone" is on or off, and leaves that switch as it was. The browser remembers your bests for each tweed. Nothing else is saved, so a song doesn't outlast a reload.

**Pats** are heard half a beat and three quarters of a beat after the beat is. The first has the tone of the average length, rounded down to the millimeter. The second has the tone of the section that the next pass would bring you, whether or not you keep this beat. Both go by the cloth as the beat begins.

- A verse's last beat has none. In a count only the last beat has them, and there the second is of the section in your hands.
- A pat lasts 150 ms at most, comes from the center and does no work on the cloth. It's softer than your thump, and louder than the singing. Pats allow for a device's delay, and stop at a pause.

**Choices** are judged in every kind of song, by your section as its beat begins. More than 3 mm over the exact average is slack, and should get a lean. More than 3 mm under is tight, and should get a tap. Between those, either will do. A stroke isn't judged if you missed the sung beat before it, even across a count.

**Remarks** show that judgment on the table, once a press is known to be a tap or a lean. They are "Yes, slack", "Yes, tight", "No, it was slack", "No, it was tight" and "Either will do". A remark stays until your next press, even one that's off the beat, or until a pause, the end of a beat that you missed or the end of a count's first beat. A press that a pause cuts short is judged, but gets no remark.

### The measuring

Every bolt is graded by its spread, which is how much its longest and shortest sections differ. The measuring numbers the sections of the bolt as it was and as it is. It counts your right choices, your leans on tight cloth and your taps on slack cloth, but not strokes where either would do. Each waulked section shows its own mistakes, and a sentence names the section with the most, or the lowest number in a tie. Either of the two buttons that leave the measuring stops any sounding of a bolt.

### A new cloth, or the same one again

A new cloth of the chosen tweed comes with any tweed's button, "Take a lesson", "Waulk another", "Start over" or turning on "By ear alone". So a cloth that's played by ear has never had its chalk marks or its shades on show. Turning that switch off keeps the cloth, and shows its chalk. The old cloth is forgotten when a new one comes, and at a reload.

"Try this cloth again" goes back to the first screen, which says "The same cloth again". The cloth is as it came off the loom, with section 1 in your hands, and you can try it as often as you like.

- Another try always has chalk, since the cloth has now been on show. The button turns "By ear alone" off, and it stays off until you turn it on.
- The song starts from the first verse, and Effie daydreams and wakes on the same sung beats, however you play. So the same taps, leans and misses give the same bolt.
- It's played, measured and graded as any other song is, and can set a best with chalk, even after a lesson. Its figures count only its own strokes, but for "Last try", which is the spread of the previous finished song on this cloth. A cloth's first song has no such figure.

### Slow headphones

The song is sent early, to allow for a delay of up to 400 ms that the device reports. So the beat that you hear is the one that you're judged by, and the ring closes and the neighbors' hands land with it.

- The delay is taken up at the start of each beat of a count, whose first knock may be late. If it grows during a verse, the sound may be late until the next count.
- A delay of 200 ms or less changes neither the pace nor the moment that you're judged by. With a longer one, a beat that's shorter than the delay plus 450 ms is lengthened to that, to leave room for a lean. Above 400 ms, the game plays as it does for 400.
- A sentence above the pad warns that the sound is late whenever the delay is above 400 ms. In the singing, it also does while the delay is more than 50 ms over both 200 ms and the delay that the latest count took up. It comes and goes within half a second.
- Your own thump still lags by the whole delay, since it can't be sent before you give it. Near 400 ms, it runs on to the first pat, and blurs its pitch.
- With a long delay, a beat's sounds have only 20 or 30 ms in hand. A frame that's later than that makes them late by the difference, and the voices, which start ahead of the beat, can be some 40 ms late.

### Contrast themes

In every theme, the stars that you've earned are solid, and the rest are outlines. The rest of this applies only with forced colors, dark or light.

- Words have a contrast of at least 4.5 to 1, but for a button that's off. The table, the people and the cloth keep their own colors.
- The chosen tweed and the sung syllable have the theme's two colors the other way round.
- A verse's lines are solid once they've been sung, thick while they're being sung, and hollow until then.

## The code

In site/src, rules/ has the game, with no vars or views, music/ has the tune and the synthesizer, and views/ draws it all. game.stet keeps which screen is showing and which song is chosen, song.stet plays that song, and controls.stet hears the keys and the pointer. The page tests are beside them, and share helpers.tests.

The scripts in site/test are JavaScript, because they have to stand in for part of the browser, or turn on a contrast theme. The five at the top of that folder are the tests. helpers/ has what they share in Node, and in_page/ has what runs in the page, ahead of its own script.

The page uses Stet's look and icons. It leaves out extra/data_table, because the measurements are a drawing of the bolt and not a table; widgets/dialog, because a pause should leave the cloth in view; widgets/toasts, because the warning of late sound mustn't cover the table or the pad, and a remark belongs on the table; and widgets/shortcuts, which doesn't hear a key being let go.

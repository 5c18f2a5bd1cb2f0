# Thumping the Tweed

A rhythm game about waulking, the Hebridean way of shrinking new tweed by thumping it round a table to a song. Five neighbors sing and thump, each with an uneven habit, and you try to make the twelve sections of the loop shrink alike. The page synthesizes all of its sound. The tune is its own, and the syllables mean nothing.

    stet run --watch       # serves the page, and prints its address
    stet test              # runs the tests, a few of which need Chromium
    stet test --scripts    # also plays the built page in Chromium, and measures its sound and contrast
    stet prove             # proves the claims

It's written in Stet, whose pages are experimental. It has only been tried in Chromium.

## How to play

- **Tap** Space, Enter, the table or the pad within 150 ms of the beat, to pass the cloth. If you miss, it stays where it is, and the neighbors pound the same sections again. The pad may go on naming your last stroke until a missed beat ends.
- **Hold** for 270 ms to lean. A lean passes the cloth, as a tap does, and takes 10 mm from your section where a tap takes 1. A lean that has been shown is never taken back, even if its release was just slow to reach a busy page.
- **Enter** taps and leans as Space does, wherever you last clicked. But if a button other than the pad has the focus, Enter works that button and doesn't thump, while Space still thumps. The repeats of a key that's kept down do neither.
- **Listen.** Slack cloth rings and tight cloth thuds. Chalk marks compare each section with the average, unless you play by ear alone, when pats do that for your next section.
- **By ear alone** has bests of its own. Turning it on always brings a new cloth of the chosen tweed, so a cloth that's played by ear has never had its chalk marks or its shades on show. Turning it off keeps the cloth, and shows its chalk. "Try this cloth again" turns it off.
- **Pause** with Escape. The circle also waits if you leave the window, or press nothing for about eight beats. "Start over" is off for the first second and a half, so that a stray thump can't lose the cloth.

A song takes about a minute and a half. The bolt is then measured, and graded by how much its longest and shortest sections differ. There are three tweeds, each with its own pace and musical mode, and the browser remembers your best for each. Nothing else is saved, so a song doesn't outlast a reload.

## Trying a cloth again

"Try this cloth again", beside "Waulk another", stops any sounding of a bolt and goes back to the first screen, which says "The same cloth again". The cloth that was just measured is on the table as it came off the loom, with section 1 in your hands.

- The song starts from the first verse, and Effie daydreams and wakes on the same sung beats, however differently you play. The same taps, leans and misses give the same bolt, on every try.
- It's played, measured and graded as any other song is, and can set a best, even after a lesson. Its figures count only its own strokes, but for "Last try", which is the spread of the previous finished song on this cloth, and never of another. A cloth's first song has no such figure.
- **Another try always has chalk,** and its best is one with chalk. The button turns "By ear alone" off, since the cloth has now been on show, and it stays off until you turn it on.
- You can try as often as you like. The cloth is forgotten at a reload, and whenever a new one is brought: by any tweed's button, "Take a lesson", "Waulk another", "Start over" or turning on "By ear alone".

## Learning by ear

**Pats.** By ear and in a lesson, two pats follow a beat, half a beat and three quarters of a beat after it's heard. The first has the tone of the average length, rounded down to the millimeter. The second has the tone of the section that the next pass would bring you, whether or not you keep this beat. So a rising pair means slack.

- Both go by the cloth as the beat begins.
- A verse's last beat has none. In a count only the last beat has them, and there the second is of the section in your hands.
- A pat lasts 150 ms at most, comes from the center and does no work on the cloth. It's softer than your thump, and louder than the singing. Pats allow for a device's delay, and stop at a pause.

**Choices.** In every song, each tap or lean is judged by your section as its beat begins. More than 3 mm over the exact average is slack, and should get a lean. More than 3 mm under is tight, and should get a tap. Between those, either will do. A stroke isn't judged if you missed the sung beat before it, even across a count. If you lean when the latest pats rose, and tap when they didn't, no choice of yours is called wrong.

**A lesson** is a song on a new cloth of the chosen tweed, and is the same whether "By ear alone" is on or off. Its bolt is measured and graded, but saves no best.

- Its first verse shows the chalk and the shades. From the count of the second, the table looks as it does by ear.
- Each judged stroke gets a remark on the table, once it's known to be a tap or a lean: "Yes, slack", "Yes, tight", "No, it was slack", "No, it was tight" or "Either will do". Only lessons have remarks.
- A remark stays until your next press, even one that's off the beat, or until a pause, the end of a beat that you missed or the end of a count's first beat. A press that a pause cuts short is judged as it was shown, but gets no remark.

**The measuring** of every song numbers the sections of both bolts, and counts your right choices, your leans on tight cloth and your taps on slack cloth. Strokes where either would do aren't counted. Each waulked section shows its own mistakes, and a sentence names the section with the most, or the lowest number in a tie.

## Slow headphones

The song is sent early, to allow for a delay of up to 400 ms that the device reports. So the beat that you hear is the one that you're judged by, and the ring closes and the neighbors' hands land with it.

- **Your own thump still lags by the whole delay,** since it can't be sent before you give it.
- Above 200 ms, a beat lasts at least the delay plus 450 ms, to leave room for a lean. Above 400 ms, the game plays as it does for 400, and a sentence above the pad says that the sound is late.
- The delay is read at the start of each beat of a count, whose first knock may be late. If it grows during a verse, the sound may be late until the next count.
- During the singing, that sentence also shows while the delay is more than 50 ms over what the song allows for, which is the delay taken up at the latest count, or 200 ms if that's more. It comes and goes within half a second. In a count or a pause, it shows only above 400 ms.
- Near 400 ms, your own thump lags on to the first pat, and blurs its pitch.
- With a long delay, a beat's sounds have only 20 or 30 ms in hand. A frame that's later than that makes them late by the difference, and the voices, which start ahead of the beat, can be some 40 ms late.

## Contrast themes

In every theme, the stars that you've earned are solid, and the rest are outlines. The rest of this applies only with forced colors, dark or light.

- Words have a contrast of at least 4.5 to 1, but for a button that's off. The table, the people and the cloth keep their own colors.
- The chosen tweed and the sung syllable have the theme's two colors the other way round.
- A verse's lines are solid once they've been sung, thick while they're being sung, and hollow until then.

## The rules, and how they're checked

### Proved

The proofs cover the game's rules and the speaker. That the page feeds those rules correctly, and then shows, plays and saves their answers, is only tested. The next section lists those jobs.

The cloth:

- A pass moves every section exactly one place on. The cloth is passed once for each tap or lean that's played, and at no other time.
- Sections never change order or grow longer, even partway through a beat, across a pause or as the device's delay changes.
- On each beat that's played, your section shrinks by just your stroke, and every other by just the thump that's given at its place. Shrinking stops at 540 mm, which is solid felt.
- Each neighbor thumps at her own place, as hard as her habit says, and only Effie ever lets a beat go by. The habits themselves are only tested.

Your presses:

- The first press that's made within 150 ms of a sung beat keeps it, and no other does. That holds even if it's slow to reach the game, as long as the beat hasn't ended.
- That press is a lean if it's let go after 270 ms or more, or is still held as the beat ends. If it's let go sooner, or a pause cuts it short, it counts as whatever the screen was showing.
- No press is shown as a lean until 270 ms after it was made. But a shorter one can still become a lean, if its release is slow to reach the game.
- Whatever the delay, even the latest press that's in time has 270 ms left in which to become a lean.

The sound:

- Each thump in the song has the tone of the section that it strikes, and its sound is made from that tone alone. A tighter section's tone is always set lower, duller and shorter. That it then sounds so is only tested.
- A sung beat's sounds include each of the neighbors' thumps once, and a beat of a count has one knock. They're due on the beat that your presses are judged by, or at most 16 ms after it.
- During a count, the game adjusts to the device's delay, as far as 400 ms. During the singing, it doesn't. The thumps and knocks leave time for that delay, as long as the page asks for them in the beat's first 20 ms.
- A delay of 200 ms or less changes neither the pace nor the moment that presses are judged by. A longer one never quickens a beat, or lengthens one beyond the delay plus 450 ms.
- The sentence about late sound is called for by any delay above 400 ms. It's called for by a shorter one in the singing alone, and then if, and only if, the delay is more than 50 ms over what the song allows for. That the page then shows it is only tested.
- If the browser has sound, the speaker starts each sound once. It asks for each to start when it's due, less an allowance for the device's delay. That doesn't prove that it's heard on time: the moment may already have gone by, and the allowance is only tested. The timing also isn't proved for the speaker's first 120 ms plus the device's delay, while it warms up. This proof relies on Stet's experimental model of a page, and stops short of Web Audio's own calls.

Pats and choices:

- Each tap or lean that's played is judged once, by the 3 mm rule and by your section as its beat began, unless you missed the sung beat before it. A press isn't judged while it could still become a lean, and no judgment is taken back.
- In a song with pats, every judged stroke has a pair on the beat before it. Leaning when they rose, and tapping when they didn't, is never called a mistake, even across misses, counts and pauses.
- Pats follow just the beats that "Learning by ear" names, with the tones and the timing that it gives, to the millisecond. They come from the center.
- A song with chalk shows it throughout, a lesson only until its first verse ends, and a song by ear never. No kind of song both saves a best and has remarks.

The leader:

- She picks each verse, including the first, from the cloth as it is then: a line for each 15 cm still to shrink, rounded up, from two lines to eight. She sings it in full, at four beats to a line, and then stops if, and only if, 5 cm or less is left.
- Keeping time brings the song to an end, within about 1,900 kept beats. That 300 are enough is only tested.

The measuring:

- A bolt's spread is the greatest difference between any two sections.
- The section that's picked as misjudged most often has the most mistakes, and the lowest number in a tie. None is picked only if there's no mistake.

Another try:

- It begins with the same tweed and the same twelve lengths, with section 1 in your hands and no verse, stroke or choice counted.
- The same taps, leans and misses on the same cloth give the same bolt, verses and choices, whatever their timing, the pauses, the delay or the earlier tries.
- Effie sleeps, thumps or wallops alike on each sung beat that two tries both reach, whatever your strokes in either.
- A new cloth has no "Last try". On another try, it's the spread of the song just before on that cloth, and nothing in a song changes it or swaps the cloth. That the song just before was finished is checked at run time, each time that you try again.

### Only tested

- **How the page uses the rules,** which is mostly in game.stet. That takes in which presses reach the game and when they were made, reading the device's delay, sending each sound and pat, picking the kind of song and going by its rules, and which buttons bring a new cloth. One test replays all the sounds of a song on a plain model of the table, and has to arrive at the bolt that's measured. Others cover pauses and small screens, that Space, Enter, the mouse and a finger give the same strokes wherever the last click was, and that the pad stops naming your last stroke once a missed beat ends.
- **What reaches the device.** site/test/sound.mjs plays the built page into a recording, on a clock of its own. It checks that the beat that's heard is the one that's judged, that a press is timed by when it was made, that a pause brings silence, and the allowance for a device's delay, a thump's pitch, the panning, and that nothing clips.
- **Slow headphones.** site/test/delay.mjs plays each tweed by ear in the same way, with delays up to 400 ms that arrive at different times. It checks that the count's knocks are heard within 25 ms of the ring closing, and that taps and leans are judged by them. Page tests cover a change mid-verse, and when the sentence about late sound comes and goes. One draws the delays, and checks that a tap on the heard beat is kept unless the sentence is showing.
- **How the pats sound.** site/test/pats.mjs records whole songs, on Crotal with no delay and on Minch with 400 ms. It checks the first verse's timing, that every pat's pitch can be measured over the rest, to 1 mm on Crotal and 3 mm on Minch, and that nothing clips. It also checks their loudness on Crotal, and that a pause silences them.
- **Lessons.** Page tests cover what a remark says, when it comes and goes, and that no best is saved. The plain model of the table, which ignores pats and remarks, has to arrive at a lesson's bolt too.
- **That a cloth that's played by ear has never been on show.** A test draws the steps that lead to a song, including lessons, and knows the cloth by its sound. Another tries a cloth again after a song by ear and after a lesson, and checks that it has chalk and sets no best by ear.
- **Contrast themes.** site/test/contrast.mjs takes pictures of each screen at 1280 by 800, in Chromium's emulation of both themes. It measures the contrast of every word that isn't covered, and checks that the chosen tweed, the verse's lines and the sung syllable stand out. site/test/stars.mjs counts one star and five in pictures with no color, and a page test reads the stars at every grade.
- **The two buttons of the measuring.** Chromium checks that they're in view at 1280 by 800 after songs of six and eight verses, and can be scrolled to on a phone. Page tests check that each stops a bolt's sounding.
- The tune and the singing, the mix, the weaving, the grades and the saved bests.
- That the figures and drawings agree with the song, including the spread, "Last try", each section's mistakes and the sentence about them.
- That the game can be won by ear. One test earns five stars from nothing but the pitch of its own thumps.

Only the rule about "Last try" rests on a check at run time. Stet also checks any index or sum that it can't prove safe, and stops that step of the game if the check fails. The proofs don't rule that out, and cover only steps that finish.

### Not checked

Nobody has judged the sound by ear, or played on a real phone or real wireless headphones, which may not report their true delay. Nobody has tried a real contrast theme, whose colors differ from the emulation's. No test shows whether a slow device keeps up. In a trial with Chromium slowed eight times, it kept every beat, though a few sounded up to 130 ms late. Slowed twenty times, its sound fell half a beat behind.

## The code

In site/src, rules/ has the game, with no vars or views, and music/ has the tune and the synthesizer. game.stet has the state and the clock, and views/ draws it. The scripts in site/test are JavaScript, because they have to stand in for part of the browser, or turn on a contrast theme.

The page uses Stet's look and icons. It leaves out extra/data_table, because the measurements are a drawing of the bolt and not a table; widgets/dialog, because a pause should leave the cloth in view; widgets/toasts, because the warning of late sound mustn't cover the table or the pad, and a remark belongs on the table; and widgets/shortcuts, which doesn't hear a key being let go.

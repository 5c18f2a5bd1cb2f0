# Thumping the Tweed

A rhythm game about waulking, the Hebridean way of shrinking new tweed by thumping it round a table to a song. Five neighbors sing and thump, each with an uneven habit, and you try to make the twelve sections of the loop shrink alike. The page synthesizes all of its sound. The tune is its own, and the syllables mean nothing.

    stet run --watch       # serves the page, and prints its address
    stet test              # runs the tests, a few of which need Chromium
    stet test --scripts    # also records the built page in Chromium, and measures its sound
    stet prove             # proves the claims

It's written in Stet, whose pages are experimental. It has only been tried in Chromium.

## How to play

- **Tap** Space, the table or the pad within 150 ms of the beat, to pass the cloth. If you miss, it stays where it is, and the neighbors pound the same sections again.
- **Hold** for 270 ms to lean. That passes the cloth too, and takes 10 mm from your section where a tap takes 1.
- **Listen.** Slack cloth rings and tight cloth thuds. Chalk marks compare each section with the average, unless you play by ear alone.
- **Pause** with Escape. The circle also waits if you leave the window, or press nothing for about eight beats.

A song takes about a minute and a half. The bolt is then measured, and graded by how much its longest and shortest sections differ. There are three tweeds, each with its own pace and musical mode, and the browser remembers your best for each.

## The rules, and how they're checked

### Proved

The cloth:

- A pass moves every section exactly one place on. The cloth is passed once for each tap or lean that's played, and at no other time.
- Sections never change order, and nothing makes one longer, even as it's shown partway through a beat or across a pause.
- On each beat that's played, your section gets just your stroke. Every other section shrinks by just the thump that's given at its place, down to solid felt at 540 mm.
- Each neighbor thumps at her own place, as hard as her habit says, and only Effie ever lets a beat go by. The habits themselves are only tested.

Your presses:

- The first press within 150 ms of a sung beat keeps it, and no other does. It's a lean if it's held for 270 ms, and the beat is played with that stroke. Which presses reach the game, and the times that they're given, are only tested.

The sound:

- Each thump in the song is given the tone of the section at its place, and its samples are made from that tone alone. A tighter section's tone always asks for a lower, duller and shorter sound. That the samples then sound so is only tested.
- A beat's sounds include every thump that the neighbors give, once each, or one knock during a count. They're due within 16 ms after the moment that presses are judged by. That the page sends those sounds on every beat, and your thump on every press, is only tested.
- Once the speaker has a browser's sound to play on, it starts each sound that it's sent once, after the delay that was asked for. The exception is its first 120 ms, when sounds wait for the limiter to open. This proof relies on Stet's experimental model of a page, and stops short of Web Audio's own calls.

The leader:

- She picks each verse, including the first, from the cloth as it is then: a line for each 15 cm still to shrink, rounded up, from two lines to eight. She sings it in full, at four beats to a line, and then stops if, and only if, 5 cm or less is left.
- Keeping time brings the song to an end. The proof allows about 1,900 kept beats, and that 300 are enough is only tested.

The measuring:

- A bolt's spread is the greatest difference between any two sections. That the page shows, grades and saves that figure is only tested.

### Only tested

- **game.stet, which joins the rules to the keys, the clock and the speaker.** One test replays all the sounds of a song on a plain model of the table, and has to arrive at the bolt that's measured. Others cover the mouse, fingers and pauses.
- **What reaches the device.** site/test/sound.mjs plays the built page into a recording, on a clock of its own. It checks that the beat that's heard is the one that's judged, that a pause brings silence, and the allowance for a device's delay, a thump's pitch, the panning, and that nothing clips.
- The tune and the singing, the mix, the weaving, the grades and the saved bests.
- That the figures and drawings agree with the cloth.
- That the game can be won by ear. One test earns five stars from nothing but the pitch of its own thumps.

No rule above rests on a check at run time. Stet still guards any index or sum that it can't prove safe, and nothing proves that those guards never fail.

### Not checked

Nobody has judged the sound by ear, and the recordings can't show whether a slow device keeps up. The song is sent early to allow for a device's delay, by up to about 200 ms. Your own thump can't be, so wireless headphones will make it lag.

## The code

In site/src, rules/ has the game, with no vars or views, and music/ has the tune and the synthesizer. game.stet has the state and the clock, and views/ draws it. The recorder in site/test is JavaScript, because it has to stand in for part of the browser.

The page uses Stet's look and icons. It leaves out extra/data_table, because the measurements are a drawing of the bolt and not a table; widgets/dialog, because a pause should leave the cloth in view; and widgets/shortcuts, which doesn't hear a key being let go.
